import ./alphabet { Alphabet }
import ./reading { Reading }
import ./samples { repeated_for, vocabulary_of, with_short_forms }
import ./script { script_text }

fn reading_of(message: Str, accepted: [Text] = [], marks: [Text] = []) -> Reading {
  Reading.of(message, vocabulary_of(with_short_forms), accepted, marks)
}

fn repeated(message: Str) -> List<Text> { repeated_for(message, with_short_forms) }

fn warnings_of(message: Str) -> List<Text> {
  reading = reading_of(message)
  reading.risks.map(risk => risk.warning.describe(reading.tokens))
}

expect take_out_bars(each("Go|now", "Go | now", "Go  | || now")).text == "Go now"
expect take_out_bars("Go  now\n|then").text == "Go  now\n then"

test "what a bar is in the middle of is still one item to repeat back" {
  expect repeated("Gusts of up to | 120 km/h") == ["figures one two zero kilometres per hour"]
  expect repeated("Caller is Siobhan | Kowalczyk") == ["Siobhan Kowalczyk"]
  expect repeated("Go to Bell | Rd") == ["Bell Road"]
  expect repeated("Bring 4000 | L") == ["figures four zero zero zero litres"]
  expect repeated("[block 4 | row 9]") == ["block four row nine"]
  expect repeated("rego ABC | 123") == ["ABC figures one two three"]
}

expect warnings_of(each("Go to Bell | Rd", "Go to Bell|Rd"))
  == ["Bell Road could be heard as Dell Road (road)"]

test "a message that's only a bar is left out of the script" {
  readings = ["|", "Go"].map(message => Frozen.of(reading_of(message)))
  expect script_text(readings, Alphabet.standard()) == "MESSAGE 2\n\n    Go\n"
}
