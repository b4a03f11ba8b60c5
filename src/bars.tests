import ./alphabet { Alphabet }
import ./reading { Reading }
import ./samples { repeated_for, vocabulary_of, with_short_forms }
import ./script { script_text }

fn reading_of(message: Str, accepted: [Text] = [], marks: [Text] = []) -> Reading {
  Reading.of(message, vocabulary_of(with_short_forms), accepted, marks)
}

fn pieces(message: Str, accepted: [Text] = [], marks: [Text] = []) -> List<Text> {
  reading_of(message, accepted, marks).lines(Alphabet.standard())
}

fn repeated(message: Str) -> List<Text> { repeated_for(message, with_short_forms) }

fn warnings_of(message: Str) -> List<Text> {
  reading = reading_of(message)
  reading.risks.map(risk => risk.warning.describe(reading.tokens))
}

expect take_out_bars(each("Go|now", "Go | now", "Go  | || now")).text == "Go now"
expect take_out_bars("Go  now\n|then").text == "Go  now\n then"

test "what a bar is in the middle of is still one item to repeat back" {
  expect repeated("Gusts of up to | 120 km/h") == ["figures one two zero kilometres per hour"]
  expect repeated("Caller is Siobhan | Kowalczyk") == ["Siobhan Kowalczyk"]
  expect repeated("Go to Bell | Rd") == ["Bell Road"]
  expect repeated("Bring 4000 | L") == ["figures four zero zero zero litres"]
  expect repeated("[block 4 | row 9]") == ["block four row nine"]
  expect repeated("rego ABC | 123") == ["ABC figures one two three"]
}

expect warnings_of(each("Go to Bell | Rd", "Go to Bell|Rd"))
  == ["Bell Road could be heard as Dell Road (road)"]

test "a message that's only a bar is left out of the script" {
  readings = ["|", "Go"].map(message => Frozen.of(reading_of(message)))
  expect script_text(readings, Alphabet.standard()) == "MESSAGE 2\n\n    Go\n"
}

test "a piece ends at a bar" {
  expect pieces("The house | is not safe to enter") == ["The house", "is not safe to enter"]
  expect pieces("Gusts of up to | 120 km/h")
    == ["Gusts of up to", "figures one two zero kilometres per hour"]
  expect pieces(each("Go|now", "Go | | now")) == ["Go", "now"]
}

test "even in a name or a road, or between a number and its unit" {
  expect pieces("Caller is Siobhan | Kowalczyk") == ["Caller is Siobhan", "Kowalczyk"]
  expect pieces("Go to Bell | Rd") == ["Go to Bell", "Road"]
  expect pieces(each("Bring 4000 | L", "Bring 4000|L"))
    == ["Bring figures four zero zero zero", "litres"]
  expect pieces("SW|FCV|SW") == ["south west", "forward command vehicle", "south west"]
}

test "a long stretch is still cut, and leaves no word by itself before a bar" {
  expect pieces("Wait | until the bomber has made its last drop")
    == ["Wait", "until the bomber has made", "its last drop"]
  expect pieces("red red red red red red red | go") == ["red red red red red", "red red", "go"]
}

test "a bar adds nothing where there's a pause anyway" {
  expect pieces("Stop. | Go back") == ["Stop.", "Go back"]
  expect pieces("| Go now |") == ["Go now"]
  expect pieces("red red red red red red 2 | 3 crew") == pieces("red red red red red red 2 3 crew")
}

test "a bar in square brackets is only a space" {
  expect pieces("[block 4 | row 9]") == ["block four row nine"]
  expect pieces(each("go [| on] now", "go [on |] now", "go [|] on now", "[go [on] | now]"))
    == ["go on now"]
  expect pieces(each("[go] | [on]", "go [| on", "go |] on")) == ["go", "on"]
}

test "so is one in a call sign or a map reference" {
  message = each(
    "Kinglake | Tkr 1",
    "Kinglake Tanker | 1",
    "Kinglake | FCV",
    "tanker|7",
    "Kinglake | Tanker",
    "send Dixons | Creek | Tanker 1",
    "grid | 123 | 456",
    "123|456",
    "Melway 45 | K12",
    "-37.8136, | 144.9631",
    "S37 | 48.816 | E144|57.786",
  )
  expect pieces(message) == pieces(message.replace(" | ", " ").replace("|", " "))
  expect pieces(message).size == 1
}

test "a full stop makes the pause where a bar is taken to be in one of those" {
  expect pieces(each("400 | 500", "tell Jo | Tanker 1")).size == 1
  expect pieces(each("400. 500", "tell Jo. Tanker 1")).size == 2
}

expect pieces("send | Tanker 1 | now") == ["send", "Tanker one", "now"]

test "an offer is still accepted, and a word is spelled once" {
  offered = reading_of("Go to Bell Rd").risks.map(risk => risk.key)
  bell = "I spell Bell: Bravo Echo Lima Lima"
  expect pieces("Go to Bell | Rd", offered) == ["Go to Bell", "Road", bell]
  expect pieces("Go to Bell | Rd now", offered, ["bell"]) == ["Go to Bell", bell, "Road", "now"]
  expect pieces("Go to Bell | Rd now", [], ["bell"]) == ["Go to Bell", bell, "Road now"]
}

test "a sign that's said stays on its own side of a bar" {
  expect pieces(each("Smith | & Jones", "Smith|&Jones")) == ["Smith", "and Jones"]
  expect pieces("Smith & | Jones") == ["Smith and", "Jones"]
  expect pieces("Stop. | & wait") == ["Stop.", "and wait"]
  expect pieces("20 | % of it") == ["figures two zero", "percent of it"]
  expect pieces("10 | % - 20%") == ["figures one zero", "percent dash figures two zero percent"]
  expect repeated("20 | % of it") == ["figures two zero percent"]
}

test "it's said by itself if there's a pause after it too" {
  expect pieces("20 | %") == ["figures two zero", "percent"]
  expect pieces("20 | %, windy") == ["figures two zero", "percent,", "windy"]
  expect pieces("20 | % | windy") == ["figures two zero", "percent", "windy"]
}

test "punctuation, a dash between numbers and a reference's last sign don't move" {
  message = each("Go |, now", "Go now |.", "10 | - 20", "-37.81°, 144.96 | °")
  expect pieces(message) == pieces(message.replace("|", ""))
}
