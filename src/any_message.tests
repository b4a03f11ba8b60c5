// Strings together the words and signs that the recognizers look for, in any order. Random text
// hardly ever has them.
import ./marks { choices_in }
import ./reading { Reading }
import ./samples { brigade_text, vocabulary_of, wattle_flat }
import ./script { script_text }
import ./speech { Said }
import ./tokens { without_possessive }
import ./vocabulary { Vocabulary }

const words = [
  "1",
  "2",
  "5",
  "12",
  "37",
  "48",
  "55",
  "144",
  "123",
  "456",
  "345678",
  "5812345",
  "21st",
  "one",
  "five",
  "fifteen",
  "twenty",
  "hundred",
  "and",
  "oh",
  "tree",
  "double",
  "to",
  "no",
  "grid",
  "map",
  "lat",
  "long",
  "easting",
  "N",
  "S",
  "E",
  "H",
  "K",
  "BE",
  "x",
  "Kilo",
  "degrees",
  "south",
  "Tanker",
  "Car",
  "Wattle",
  "Flat",
  "Bell",
  "Road's",
  "St",
  "Tkr",
  "Tkr's",
  "km/h",
  "SW",
  "1ST",
  "WD's",
  "X-ray",
  "I",
  "GR",
  "km",
  "Mayday",
  "é",
  "²",
  "\u{301}",
]

const gaps = [
  " ", " ", " ", " ", "", "-", " -", ".", ". ", ",", ", ", ":", "°", "'", "\"", "[", "] ", "\n",
  "/", "%-", " - ",
]

type Picks = List<(u8, u8)> where it.size <= 12

fn message_of(picks: Picks) -> Text {
  picks.map(((gap, word)) => "{gaps[gap % gaps.size]}{words[word % words.size]}").join("")
}

// The claims only cover a layout that finishes.
test "a random message is laid out, with every offer accepted, and doesn't panic" (picks: Picks) {
  message = message_of(picks)
  local = Vocabulary.of(wattle_flat())
  offered = Reading.of(message, local, []).risks.map(risk => risk.key)
  script = script_text([Frozen.of(Reading.of(message, local, offered))], local.brigade.alphabet)
  expect script.is_empty() == picks.is_empty()
}

const short_forms = """
  [short forms]
  Tkr = Tanker
  km/h = kilometres per hour
  SW = south-west
  St = Street
  Wattle = Old Wattle
  S = south
  K = thousand
  x = one to one
  é = É
  """

test "a random message with short forms and marks is laid out, and each word is traced back" (
  picks: Picks,
) {
  (message, local) = (message_of(picks), vocabulary_of(brigade_text + short_forms))
  plain = Reading.of(message, local, [])
  marks = choices_in(plain.tokens, plain.details).map(choice => choice.mark)
  reading = Reading.of(message, local, plain.risks.map(risk => risk.key), marks)
  expect script_text([Frozen.of(reading)], local.brigade.alphabet).is_empty() == picks.is_empty()

  for at, extent in reading.typed_extents {
    (token, typed) = (reading.tokens[at], message[extent.start..extent.end])
    expect typed == token.text or local.brigade.short_forms.any(form => {
      form.short == typed.trim_suffix(".") and form.full.contains(without_possessive(token.text))
    })
  }
}

const signs = [
  "", "", "", "", "", "", "", "", "", "", "", "", "&", "%", "°", "/", "-", ".", ",", "[", "]",
]

const bar_runs = [" ", "|", " | ", "| ", " |", "||", " |  | "]

// Each has a sign, a run of bars, a gap and a word.
type BarredPicks = List<(u8, u8, u8, u8)> where it.size <= 10

// Returns a message with bars, and the same one with a space for each run of them.
fn barred_and_plain(picks: BarredPicks) -> (Text, Text) {
  var barred = "", plain = ""
  for (sign, run, gap, word) in picks {
    bars = bar_runs[run % bar_runs.size]
    rest = gaps[gap % gaps.size].trim_start() + words[word % words.size]
    for part in [signs[sign % signs.size], rest[..]] {
      if part.is_empty() { continue }
      barred.add(bars + part)
      plain.add(" " + part)
    }
  }

  (barred, plain)
}

// Returns the words that are said, apart from spellings and repetitions.
fn said_in(reading: Reading) -> List<Said> {
  reading.pieces.flat_map(piece => piece.said + piece.lone_signs)
}

test "bars are never printed, and change nothing but the pauses" (picks: BarredPicks) {
  (barred, plain) = barred_and_plain(picks)
  local = vocabulary_of(brigade_text + short_forms)
  offered = Reading.of(plain, local, []).risks.map(risk => risk.key)
  (with_bars, without) =
    (Reading.of(barred, local, offered, ["bell"]), Reading.of(plain, local, offered, ["bell"]))
  expect said_in(with_bars) == said_in(without)
  expect with_bars.pieces.flat_map(piece => piece.clarifications).size
    == without.pieces.flat_map(piece => piece.clarifications).size
  expect (with_bars.tokens, with_bars.risks, with_bars.repeats, with_bars.separations())
    == (without.tokens, without.risks, without.repeats, without.separations())
  expect not script_text([Frozen.of(with_bars)], local.brigade.alphabet).has('|')
}
