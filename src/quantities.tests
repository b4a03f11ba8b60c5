// Puts each kind of number after each way to type a call sign.
import ./pauses { Span }
import ./reading { Reading }
import ./samples { vocabulary_of }
import ./speech { say, to_text }
import ./tokens { tokenize }
import ./vocabulary { Vocabulary }

const list = """
  [roads]
  Miles Road
  [call signs]
  Yea Pumper
  Yea Pumper 4
  Pumper 5
  Kinglake Pumper 2
  Kinglake Tanker 1
  Toolangi Tanker 12
  Car 1 Alpha
  Helitak 331
  Strike Team 1204 Leader
  """

// Returns the messages in which the rest isn't said and repeated back as it would be by itself.
fn run_on(call_signs: [Str], rests: [Text]) -> Text {
  local = vocabulary_of(list)
  var wrong = List<Text>()
  for rest in rests {
    alone = heard_from(0, rest, local)
    for call_sign in call_signs {
      message = "send {call_sign} {rest}"
      if heard_from(1 + tokenize(call_sign).size, message, local) != alone { wrong.push(message) }
    }
  }

  wrong.join(" | ")
}

// Returns what's said from the token at `start` on, and what's repeated back of that.
fn heard_from(start: Size, message: Str, local: Vocabulary) -> (Text, List<Text>) {
  reading = Reading.of(message, local, [])
  said = say(reading.tokens, reading.details, start, reading.tokens.size)
  repeats = reading.repeats.filter(repeat => repeat.span.end > start)
  alphabet = local.brigade.alphabet
  (to_text(said, alphabet), repeats.map(repeat => to_text(repeat.said, alphabet)))
}

// Returns the call signs that aren't repeated back as one item, or have a pause in them.
fn cut_short(call_signs: [Str], rests: [Str]) -> Text {
  local = vocabulary_of(list)
  var wrong = List<Text>()
  for call_sign in call_signs {
    end = 4 + tokenize(call_sign).size
    for rest in rests {
      reading = Reading.of("we will now send {call_sign}{rest}", local, [])
      if reading.repeats.first()?.span != Span { start: 4, end }
          or reading.pieces.any(piece => 4 < piece.span.end < end) {
        wrong.push("{call_sign}{rest}")
      }
    }
  }

  wrong.join(" | ")
}

const without_numbers = [
  "Yea Pumper", "Pumper", "Kinglake Tanker", "a tanker", "the car", "Helitak", "Strike Team",
]

const units = [
  " km", "km", " m", "m", " metres", "-metre", " Litres", " lt", "L", " ha", " minutes", " min",
  " hour", " miles", " tonnes", " km/h", "%", "°", " pm",
]

test "a number that isn't listed is a quantity before any unit" {
  number = each("3", "500", "1,000", "5,000", "5-10", "seven", "five hundred", "twenty five")
  rests = units
    .filter(unit => number[0].is_digit() or not unit[0].is_letter())
    .map(unit => "{number}{unit} north")
  expect run_on(without_numbers, rests) == ""
}

type Hour = Int where 0 <= it <= 23
type Minute = Int where 0 <= it <= 59

test "a decimal or a time is a quantity, even if it starts as a listed number does" (
  hour: Hour,
  minute: Minute,
) {
  var rests = List<Text>()
  for number in ["{hour}.{minute}", "{hour}:{minute.zero_pad(2)}"] {
    rests += [number, "{number}, go", "{number} on scene"]
  }

  expect run_on(without_numbers, rests) == ""
}

test "a call sign doesn't keep a number just because it's listed for another" {
  expect run_on(["Kinglake Tanker"], ["12 km out", "twelve km out"]) == ""
  expect run_on(["Toolangi Tanker"], ["1 km out", "one km out"]) == ""
  expect run_on(["Yea Pumper"], ["2 km out", "2 crew", "two crew"]) == ""
}

test "a call sign with no number takes none that isn't plain, whole and at the end of a clause" {
  rests = ["3", "30", "three", "three two", "thirty"].map(number => "{number} crew")
    + ["1,200", "3-6", "1/2", "-3", "123 456"].flat_map(number => [Text(number), "{number}, go"])
  expect run_on(["Yea Pumper", "YEA PUMPER", "yea pumper's"], rests) == ""
}

test "a quantity doesn't take the number of the call sign before it" {
  rests: List<Text> = ["2.5 km out", "500 m out", "2:30 on scene"]
  expect run_on(["Tanker 1", "Tanker 7", "Helitak 33", "Yea Pumper 4"], rests) == ""
}

test "a call sign keeps a number that the list gives it, however it's typed" {
  call_signs = [
    "Yea Pumper 4",
    "Yea Pumper four",
    "Yea Pumper 5",
    "Pumper 2",
    "Tanker 1",
    "Tanker No. 1",
    "Tanker twelve",
    "Toolangi Tanker one two",
    "Dixons Creek Tanker 1",
    "Helitak 3 3 1",
    "Helitak three thirty one",
    "Helitak three hundred and thirty one",
    "Strike Team 12 04",
  ]
  expect cut_short(call_signs, ["", " crew are safe", " km out", " minutes away"]) == ""
}

test "a call sign keeps a number that isn't listed, unless it's a quantity" {
  endings = ["", ", go", ". Minutes count", ", km 3", "?"]
  expect cut_short(["Yea Pumper 3", "Yea Pumper twenty one", "Yea Pumper-3"], endings) == ""

  call_signs = ["Tanker 7", "Kinglake Pumper 3", "Pumper 3", "Tanker 1,200", "Car 2 Bravo"]
  expect cut_short(call_signs, endings + [" crew are safe", " Miles Road is cut", " Lt Smith here"])
    == ""
}

expect cut_short(["Pumper 5-14:30"], [" on scene"]) == ""
