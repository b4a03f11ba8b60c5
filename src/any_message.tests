// Strings together the words and signs that the recognizers look for, in any order. Random text
// hardly ever has them.
import ./reading { Reading }
import ./samples { wattle_flat }
import ./script { script_text }
import ./vocabulary { Vocabulary }

const words = [
  "1",
  "2",
  "5",
  "12",
  "37",
  "48",
  "55",
  "144",
  "123",
  "456",
  "345678",
  "5812345",
  "21st",
  "one",
  "five",
  "fifteen",
  "twenty",
  "hundred",
  "and",
  "oh",
  "tree",
  "double",
  "to",
  "no",
  "grid",
  "map",
  "lat",
  "long",
  "easting",
  "N",
  "S",
  "E",
  "H",
  "K",
  "BE",
  "x",
  "Kilo",
  "degrees",
  "south",
  "Tanker",
  "Car",
  "Wattle",
  "Flat",
  "Bell",
  "Road's",
  "St",
  "é",
  "²",
  "\u{301}",
]

const gaps = [
  " ", " ", " ", " ", "", "-", " -", ".", ". ", ",", ", ", ":", "°", "'", "\"", "[", "] ",
]

type Picks = List<(u8, u8)> where it.size <= 12

// The claims only cover a layout that finishes.
test "any such message is laid out, with every offer accepted, and doesn't panic" (picks: Picks) {
  message = picks.map(((gap, word)) => "{gaps[gap % gaps.size]}{words[word % words.size]}").join("")
  local = Vocabulary.of(wattle_flat())
  offered = Reading.of(message, local, []).risks.map(risk => risk.key)
  script = script_text([Frozen.of(Reading.of(message, local, offered))], local.brigade.alphabet)
  expect script.is_empty() == picks.is_empty()
}
