// The brigades, messages and helpers that the tests share.
import ./brigade { Brigade }
import ./reading { Reading }
import ./tokens { as_typed }
import ./vocabulary { Vocabulary }

pub const brigade_text: Str = embed "../example/brigade.txt"

pub fn wattle_flat() -> Brigade {
  brigade.parse(brigade_text) catch mistake { panic("{mistake.describe()}") }
}

pub const with_litres = "{brigade_text}[short forms]\nL = litres\n"

// Another brigade's list, with roads that are nearly alike and a call sign that has no number.
pub const kinglake = """
  [roads]
  Back Creek Road
  Black Creek Road
  Ridge Road
  Bridge Road
  Hill Road
  Mill Road
  Ninks Road
  Bell Road
  Dell Road
  Dell Road
  Sørensen Road
  Sorenson Road
  [call signs]
  Yea Pumper
  Pumper 5
  Kinglake Tanker 1
  Car 1 Alpha
  """

// A third list, with short forms.
pub const with_short_forms = """
  [roads]
  Bell Road
  Dell Road
  St Andrews Road
  [call signs]
  Kinglake Tanker 1
  Kinglake FCV
  [short forms]
  Rd = Road
  St = Street
  Tkr = Tanker
  ha = hectares
  L = litres
  SW = south west
  km = kilometres
  km/h = kilometres per hour
  FCV = forward command vehicle

  """

pub fn vocabulary_of(list: Str) -> Vocabulary {
  Vocabulary.of(brigade.parse(list) catch mistake { panic("{mistake.describe()}") })
}

// The helpers from here on read one message for the brigade with that list.
pub fn reading_for(
  message: Str,
  list: Str = brigade_text,
  accepted: [Text] = [],
  marks: [Text] = [],
) -> Reading {
  Reading.of(message, vocabulary_of(list), accepted, marks)
}

// Returns what the reader says, with a line for each pause.
pub fn lines_for(
  message: Str,
  list: Str = brigade_text,
  accepted: [Text] = [],
  marks: [Text] = [],
) -> List<Text> {
  local = vocabulary_of(list)
  Reading.of(message, local, accepted, marks).lines(local.brigade.alphabet)
}

// The same, with a bar for each pause.
pub fn said_for(
  message: Str,
  list: Str = brigade_text,
  accepted: [Text] = [],
  marks: [Text] = [],
) -> Text {
  lines_for(message, list, accepted, marks).join(" | ")
}

// Returns the pieces as they were typed, with a bar for each pause.
pub fn pieces_for(message: Str, list: Str = brigade_text) -> Text {
  reading = reading_for(message, list)
  reading.pieces
    .map(piece => as_typed(reading.tokens[piece.span.start..piece.span.end]))
    .join(" | ")
}

pub fn repeated_for(message: Str, list: Str = brigade_text, marks: [Text] = []) -> List<Text> {
  local = vocabulary_of(list)
  Reading.of(message, local, [], marks).read_back(local.brigade.alphabet)
}

pub fn warnings_for(message: Str, list: Str = brigade_text) -> List<Text> {
  reading = reading_for(message, list)
  reading.risks.map(risk => risk.warning.describe(reading.tokens))
}

// Parts that generated messages are built from. They're few, so that they meet in every order.
pub table Part       | text: Str                                 | is_unbreakable: Bool {
  long_call_sign     | "Wattle Flat Tanker 12"                   | true
  short_call_sign    | "tanker 2"                                | true
  worded_call_sign   | "Pumper five"                             | true
  lettered_call_sign | "Car 1 Alpha"                             | true
  unlisted_call_sign | "Tanker 7"                                | true
  grid               | "grid 123 456"                            | true
  long_grid          | "55H 0345678 5812345"                     | true
  bare_grid          | "804 917"                                 | true
  directory          | "Melway 45 K12"                           | true
  degrees            | "37.8136, 144.9631"                       | true
  road               | "Bell Rd"                                 | false
  long_road          | "Mt. Misery Road"                         | false
  risky_road         | "Currawong Avenue"                        | false
  person             | "Zoë O'Brien"                             | false
  digit              | "3"                                       | false
  amount             | "4,000 litres"                            | false
  negative           | "-2.5°"                                   | false
  time               | "14:30"                                   | false
  worded_number      | "fifteen"                                 | false
  to                 | "to"                                      | false
  verb               | "proceed"                                 | false
  clause             | "and then report on the state of the dam" | false
  comma              | ","                                       | false
  stop               | "."                                       | false
}

pub fn message_of(parts: [Part]) -> Text { parts.map(part => part.text).join(" ") }

// Returns the pieces, the items to repeat back and the offers, to compare two wordings by.
pub fn heard_for(message: Str, list: Str) -> Text {
  local = vocabulary_of(list)
  (reading, alphabet) = (Reading.of(message, local, []), local.brigade.alphabet)
  "{reading.lines(alphabet)} {reading.read_back(alphabet)} {reading.risks.map(risk => risk.key)}"
}
