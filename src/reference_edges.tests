// A reference has to stop where it ends, as well as stay whole. These tests put other things beside
// one, and expect each to be read as it is by itself.
import ./alphabet { Alphabet }
import ./samples { brigade_text, repeated_for, said_for, with_litres }

// Returns the messages that don't have a pause between their two parts, and each part's own items.
fn run_on(firsts: [Str], gaps: [Str], seconds: [Str], list: Str = with_litres) -> List<Text> {
  var wrong = List<Text>()
  for first in firsts {
    for second in seconds {
      items = repeated_for(first, list) + repeated_for(second, list)
      for gap in gaps {
        message = first + gap + second
        has_pause = said_for(message, list).ends_with(" | {said_for(second, list)}")
        if repeated_for(message, list) != items or not has_pause { wrong.push(message) }
      }
    }
  }

  wrong
}

test "a plate is no part of the reference before it" {
  references = [
    "Melway 45 K12", "Melway 145 e 2", "45 K12", "Melway 45 Kilo 12", "grid 123 456", "grid 1234",
    "55H BE 123 456",
  ]
  plates = ["ABC123", "ABC-123", "AB12CD", "ZZ1234"]
  expect run_on(references, [" ", ", ", " | "], plates) == []
  expect run_on(references[..4], [" ", ", "], ["A123BC", "A12BC", "ABC 123", "a 5000 L tank"]) == []
  expect run_on(["grid 123 456", "GR 123456"], [" "], ["A123BC", "E123AB", "N12"]) == []
}

test "a call sign's number or a time is no part of the position after it" {
  firsts = ["Wattle Flat Tanker 1", "Tanker 2", "Tanker 7", "Tanker 55", "Helitak 331", "ETA 14:30"]
  positions = [
    "S37 48.816 E144 57.786",
    "S 37 48 49 E 144 57 47",
    "S37.8136 E144.9631",
    "E144 57.786 S37 48.816",
    "E 345678 N 5812345",
  ]
  list = "{brigade_text}[call signs]\nHelitak 331"
  expect run_on(firsts, [" ", " | "], positions, list) == []
  expect run_on(["Helitak 331"], [" "], ["E 123 N 456"], list) == []
}

test "a number that a dash or a slash joins to a position is no part of it" {
  position = "E 345678 N 5812345"
  message = "{each("Melway 45 K12", "Tanker 1")}{each("-", "/")}{position}"
  expect repeated_for(message).last() == repeated_for(position).last()
}

test "no reference goes on past the full stop after a letter" {
  firsts = ["Used 50L", "Used 50 L", "Used 50 KG", "Go to zone B", "Go to zone E", "See map B"]
  seconds = ["120 km travelled", "20 people are there", "14 Bell Road is on fire", "AB123 is there"]
  expect run_on(firsts, [". ", ".\n"], seconds) == []
}

test "a word such as GR is spelled when it's just some of a plate" {
  cue = each("GR", "MGR", "REF", "MAP", "MGA", "UBD", "UTM", "LAT")
  plate = each("1*-2SW", "1*2SW", "1*23", "1*-2S3", "AB-*2", "1AB-2*", "12-*-34").replace("*", cue)
  for typed in [plate, Text("GR-2SW"), Text("GR12AB")] {
    symbols = typed.replace("-", "").char_list().map(char => Alphabet.standard().word_for(char))
    expect repeated_for("rego {typed} 5 crew", "").map(item => item.replace("figures ", ""))
      == [symbols.join(" "), "five crew"]
  }
}

test "what does belong to a reference still stays with it" {
  reference = each(
    "Melway 45 K12 K13",
    "Melway 2A K12",
    "Melway X9 K12",
    "grid 1234 45 K12",
    "MAP2A K12",
    "grid 55 HCU 123 456",
    "grid 6528 AB 123 456",
    "grid E. 345678 N. 5812345",
    "lat 37.81 S. long 144.96 E",
    "55 E345678 N5812345",
    "6528GR123456",
    "6528GR 123 456",
    "GR55H CU 123 456",
    "Melway p. 45 K12",
  )
  [item] = repeated_for("we are now at {reference}") else panic("it isn't one item")
  expect said_for("we are now at {reference}").ends_with(item)
  expect not item.contains("Golf")
}

type Half = Int where 0 <= it <= 999

// Each * stands for three figures.
const six_figure_forms = [
  "grid * *", "grid **", "GR**", "grid ref *, *", "map 6528 * *", "map 652 GR * *", "55H BE * *",
  "* *", "**",
]

fn filled(form: Str, east: Half, north: Half) -> Text {
  (start, rest) = form.cut('*')
  start + east.zero_pad(3) + (rest else "").replace("*", north.zero_pad(3))
}

test "six-figure references are read the same with or without spaces around what joins them" (
  halves: [Half; 6],
  picks: [u8; 4],
) {
  references = [0, 1, 2].map(at => {
    filled(six_figure_forms[picks[at] % six_figure_forms.size], halves[2 * at], halves[2 * at + 1])
  })

  sign = ["-", "–", "/"][picks[3] % 3]
  for count in 2..=3 {
    tight = "Fire from {references[..count].join(sign)} is out"
    spaced = "Fire from {references[..count].join(" {sign} ")} is out"
    expect (tight, said_for(tight), repeated_for(tight))
      == (tight, said_for(spaced), repeated_for(spaced))
  }
}

test "a dash inside a reference, a decimal or a quantity still brings no pause" {
  joined = each(
    ("grid 123-456 124-457 125-458 126-459", 4),
    ("-37.813600-144963", 1),
    ("100000-200000 litres", 1),
    ("houses 100, 200-300, 400", 1),
  )
  expect said_for(joined.0).count("dash") == joined.1
  expect not said_for(joined.0).contains("dash |") and not said_for(joined.0).contains("dash fig")
}
