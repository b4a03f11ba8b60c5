// Lists two names that are a consonant apart, and types each in the ways that a writer might.
import ./likeness { differ_by_consonant }
import ./samples { kinglake, lines_for, reading_for, warnings_for }
import ./sounds { Sound, sounds_of }

// Returns each warning, and after it the words that the editor offers to spell.
fn offers_for(message: Str, list: Str) -> List<Text> {
  reading = reading_for(message, list)
  reading.risks.map(risk => {
    spelled = if risk.offer is :spell(positions) { positions[..] } else { [] }
    words = spelled.map(at => reading.tokens[at].text).join(" ")
    "{risk.warning.describe(reading.tokens)}: {words}"
  })
}

// Returns every run of sounds that's one consonant from this one.
fn slips_of(said: [Sound]) -> List<List<Sound>> {
  var slips = List<List<Sound>>()
  consonants = Sound.all.filter(sound => not sound.is_vowel())
  for at in 0..=said.size {
    for consonant in consonants { slips.push(said[..at] + [consonant] + said[at..]) }
    if at == said.size or said[at].is_vowel() { continue }
    slips.push(said[..at] + said[at + 1..])
    for consonant in consonants { slips.push(said[..at] + [consonant] + said[at + 1..]) }
  }

  slips.filter(slip => slip != said)
}

type FewSounds = List<Sound> where it.size <= 3

test "sounds differ by a consonant just when one slip joins them" (
  start: FewSounds,
  first: FewSounds,
  second: FewSounds,
  end: FewSounds,
) {
  (said, heard) = (start + first + end, start + second + end)
  expect differ_by_consonant(said, heard) == slips_of(said).has(heard)
  expect slips_of(said).all(slip => differ_by_consonant(said, slip))
}

const letters = ["", "b", "ch", "d", "g", "h", "k", "l", "m", "r", "s", "sh", "t", "w"]

// Each * stands for a consonant, or for none. The second name is the first with a word changed.
table Pair     | heading: Str | word: Str | first: Str      | second: Str {
  short        | "roads"      | "*ill"    | "# Road"        | "# Road"
  other_type   | "roads"      | "*ridge"  | "# Road"        | "# Street"
  no_type      | "roads"      | "Ba*den"  | "# Lane"        | "#"
  before_creek | "roads"      | "Ba*"     | "# Creek Road"  | "# Creek Track"
  between_ks   | "roads"      | "Back*"   | "# Creek Road"  | "# Creek Road"
  like_a_type  | "roads"      | "*rove"   | "Old # Road"    | "Old # Road"
  with_side    | "roads"      | "*ane"    | "Mt # Rd North" | "Mt # Rd North"
  unnumbered   | "call signs" | "*ill"    | "#"             | "#"
  numbered     | "call signs" | "*ill"    | "# Tanker 12"   | "# Tanker 12"
  lettered     | "call signs" | "*ar"     | "Yea # 1 Alpha" | "Yea # 1 Alpha"
}

test "whichever consonant differs, each name warns of the other and offers to spell that word" {
  pair = each(Pair.all)
  label = if pair.heading == "roads" { "road" } else { "call sign" }
  words = letters.map(consonant => pair.word.replace("*", consonant))
  var missed = List<Text>()
  for word in words {
    slips = slips_of(sounds_of(word.lower_ascii()))
    for other in words.filter(other => slips.has(sounds_of(other.lower_ascii()))) {
      (first, second) = (pair.first.replace("#", word), pair.second.replace("#", other))
      for (typed, rival, spelled) in [(first, second, word), (second, first, other)] {
        offers = offers_for("go, {typed}, now", "[{pair.heading}]\n{first}\n{second}")
        if offers != ["{typed} could be heard as {rival} ({label}): {spelled}"] {
          missed.extend(offers + [typed])
        }
      }
    }
  }

  expect missed.join(" | ") == ""
}

const names = """
  [roads]
  Hill Road
  Mill Road
  Red Hill Road
  Ridge Road
  Gold Pitt Road
  Oldpitt Road
  [call signs]
  Bridge
  Hill Pumper
  Mill Pumper
  Pumper 5
  Hill Tanker 12
  Mill Tanker 12
  [standard words]
  Fridge
  """

test "a listed name warns of one a consonant away, however it's typed and whatever it overlaps" {
  (message, rival) = each(
    ("HILL RD", "Mill Road"),
    ("at hill road's end", "Mill Road"),
    ("grid 123 456 Hill Road", "Mill Road"),
    ("[the Hill Road gate]", "Mill Road"),
    ("Ridge Road", "Bridge"),
    ("Bridge, go ahead", "Ridge Road"),
    ("Gold Pitt Road", "Oldpitt Road"),
    ("Hill Pumper 2, go", "Mill Pumper"),
    ("Hill Pumper 5 crew", "Mill Pumper"),
    ("Hill Tanker twelve", "Mill Tanker 12"),
    ("Hill Tanker one two", "Mill Tanker 12"),
  )
  expect offers_for(message, names).any(offer => offer.contains("{rival} ("))
}

test "only listed roads and call signs, typed in full, warn of names that are a consonant away" {
  expect offers_for(each("up the hill", "Red Hill Road", "Gill Road", "Hill Tanker 7"), names) == []
  expect offers_for("Ridge Road", "[roads]\nRidge Road\n[standard words]\nBridge") == []
}

test "listed roads that are one consonant apart warn of each other" {
  (first, second) = each(("Back Creek", "Black Creek"), ("Ridge", "Bridge"), ("Hill", "Mill"))
  for (typed, other) in [(first, second), (second, first)] {
    expect warnings_for("{typed} Rd", kinglake)
      == ["{typed} Rd could be heard as {other} Road (road)"]
  }
}

test "the offer for names that are a consonant apart is to spell the word that differs" {
  expect lines_for("Back Creek Rd", kinglake, accepted: ["back creek road"])
    == ["Back Creek Rd", "I spell Back: Bravo Alpha Charlie Kilo"]
}

expect warnings_for(each("Ninks Road", "go back to the black ute on the hill"), kinglake) == []
