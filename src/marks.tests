import ./reading { Reading }
import ./samples {
  Part, message_of, reading_for, repeated_for, said_for, wattle_flat, with_short_forms,
}
import ./vocabulary { Vocabulary }

const list = with_short_forms

const jo = "I spell Jo: Juliet Oscar"
const bell = "I spell Bell: Bravo Echo Lima Lima"
const road = "I spell Road: Romeo Oscar Alpha Delta"

test "a marked word is spelled after the name that holds it, and repeated back with that" {
  message = "Caller is Siobhan Kowalczyk on 2 Bell Rd"
  expect said_for(message, list, marks: ["kowalczyk"]).starts_with(
    "Caller is Siobhan Kowalczyk | I spell Kowalczyk: | Kilo Oscar Whiskey Alpha Lima | "
      + "Charlie Zulu Yankee Kilo | on"
  )
  expect repeated_for(message, list, marks: ["kowalczyk"])
    == ["Siobhan Kowalczyk", "figures two", "Bell Road"]
}

test "a marked word is spelled and repeated back whatever its capitals, and isn't a warning" {
  expect said_for("KOWALCZYK is safe", list, marks: ["kowalczyk"])
    .starts_with("KOWALCZYK | I spell KOWALCZYK: |")
  expect repeated_for("KOWALCZYK is safe", list, marks: ["kowalczyk"]) == ["KOWALCZYK"]
  expect reading_for("KOWALCZYK is safe", list, marks: ["kowalczyk"]).risks.is_empty()
}

test "a marked word's spelling comes straight after whatever holds it and can't be split" {
  expect said_for("Kinglake Tanker 1 go ahead", list, marks: ["kinglake"])
    == "Kinglake Tanker one | I spell Kinglake: Kilo India November Golf Lima Alpha Kilo Echo | go ahead"
  expect said_for("[Jo at home] now", list, marks: ["jo"]) == "Jo at home | {jo} | now"
  expect said_for("go SW now", list, marks: ["south"])
    == "go south west | I spell south: Sierra Oscar Uniform Tango Hotel | now"
  expect repeated_for("go SW now", list, marks: ["south"]) == ["south west"]
  expect repeated_for("SMITH-JONES is safe", list, marks: [each("smith", "jones")])
    == ["SMITH JONES"]
}

expect said_for("Jo said Jo is safe", list, marks: ["jo"]) == "Jo | {jo} | said Jo | {jo} | is safe"

test "a mark goes by a word's letters" {
  expect said_for("Jo's car", list, marks: ["jo"])
    == "Jo's | I spell Jo's: Juliet Oscar apostrophe Sierra | car"
  expect reading_for("O'Brien O’BRIEN OBrien", list, marks: ["o'brien"]).marked == [0, 1]
  expect reading_for("Zoë ZOE\u{308} Zoe", list, marks: ["zoë"]).marked == [0, 1]
  expect reading_for("two 2 Saint Street", list, marks: ["two", "saint"]).marked == [0, 2]
}

expect said_for("JO-12", list, marks: ["jo"]) == "Juliet Oscar one two"

test "a word is spelled once, and in its turn, if an offer spells it too" {
  expect said_for("Bell Rd", list, accepted: ["bell road"], marks: ["bell"]) == "Bell Road | {bell}"
  expect said_for("Bell Rd", list, accepted: ["bell road"], marks: ["road"])
    == "Bell Road | {bell} | {road}"

  // This one isn't listed, so there can be a pause before the offer's phrase ends.
  expect said_for("Bell lane", list, accepted: ["bell lane"]) == "Bell lane | {bell}"
  expect said_for("Bell lane", list, accepted: ["bell lane"], marks: ["bell"])
    == "Bell | {bell} | lane"
}

type Parts = List<Part> where it.size <= 6

test "a listener hears each marked word spelled once for each time that it's typed" (
  parts: Parts,
  accepts: Bool,
) {
  (message, local) = (message_of(parts), Vocabulary.of(wattle_flat()))
  plain = Reading.of(message, local, [])
  offered: List<Text> = if accepts { plain.risks.map(risk => risk.key) } else { [] }
  words = ["Bell", "Currawong", "Wattle", "O'Brien", "grid", "five", "the", "litres"]
  reading = Reading.of(message, local, offered, words.map(word => word.lower_ascii()))
  script = reading.lines(local.brigade.alphabet).join(" ")
  for word in words {
    letters = word.char_list()
      .map(char => if char == '\'' { "apostrophe" } else { local.brigade.alphabet.word_for(char) })
    expect script.count("I spell {word}: {letters.join(" ")}")
      == message.words().list().count(each => each == word)
  }

  expect reading.details == plain.details
  expect reading.risks.map(risk => risk.warning) == plain.risks.map(risk => risk.warning)
}

expect said_for("Caller is Søren", list, marks: ["søren"])
  == "Caller is Søren | I spell Søren: Sierra Oscar Romeo Echo November"
