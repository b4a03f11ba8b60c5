import ./alphabet { Alphabet }
import ./samples { lines_for, reading_for, repeated_for, warnings_for, with_short_forms }
import ./script { script_text }

const list = with_short_forms

expect take_out_bars(each("Go|now", "Go | now", "Go  | || now")).text == "Go now"
expect take_out_bars("Go  now\n|then").text == "Go  now\n then"

test "what a bar is in the middle of is still one item to repeat back" {
  expect repeated_for("Gusts of up to | 120 km/h", list)
    == ["figures one two zero kilometres per hour"]
  expect repeated_for("Caller is Siobhan | Kowalczyk", list) == ["Siobhan Kowalczyk"]
  expect repeated_for("Go to Bell | Rd", list) == ["Bell Road"]
  expect repeated_for("Bring 4000 | L", list) == ["figures four zero zero zero litres"]
  expect repeated_for("[block 4 | row 9]", list) == ["block four row nine"]
  expect repeated_for("rego ABC | 123", list) == ["ABC figures one two three"]
}

expect warnings_for(each("Go to Bell | Rd", "Go to Bell|Rd"), list)
  == ["Bell Road could be heard as Dell Road (road)"]

test "a message that's only a bar is left out of the script" {
  readings = ["|", "Go"].map(message => Frozen.of(reading_for(message, list)))
  expect script_text(readings, Alphabet.standard()) == "MESSAGE 2\n\n    Go\n"
}

test "a piece ends at a bar" {
  expect lines_for("The house | is not safe to enter", list)
    == ["The house", "is not safe to enter"]
  expect lines_for("Gusts of up to | 120 km/h", list)
    == ["Gusts of up to", "figures one two zero kilometres per hour"]
  expect lines_for(each("Go|now", "Go | | now"), list) == ["Go", "now"]
}

test "a bar makes a pause in a name or a road, and between a number and its unit" {
  expect lines_for("Caller is Siobhan | Kowalczyk", list) == ["Caller is Siobhan", "Kowalczyk"]
  expect lines_for("Go to Bell | Rd", list) == ["Go to Bell", "Road"]
  expect lines_for(each("Bring 4000 | L", "Bring 4000|L"), list)
    == ["Bring figures four zero zero zero", "litres"]
  expect lines_for("SW|FCV|SW", list) == ["south west", "forward command vehicle", "south west"]
}

test "a long stretch between bars is cut, and leaves no word by itself before a bar" {
  expect lines_for("Wait | until the bomber has made its last drop", list)
    == ["Wait", "until the bomber has made", "its last drop"]
  expect lines_for("red red red red red red red | go", list)
    == ["red red red red red", "red red", "go"]
}

test "a bar adds nothing where there's a pause anyway" {
  expect lines_for("Stop. | Go back", list) == ["Stop.", "Go back"]
  expect lines_for("| Go now |", list) == ["Go now"]
  expect lines_for("red red red red red red 2 | 3 crew", list)
    == lines_for("red red red red red red 2 3 crew", list)
}

test "a bar in square brackets is only a space" {
  expect lines_for("[block 4 | row 9]", list) == ["block four row nine"]
  expect lines_for(each("go [| on] now", "go [on |] now", "go [|] on now", "[go [on] | now]"), list)
    == ["go on now"]
  expect lines_for(each("[go] | [on]", "go [| on", "go |] on"), list) == ["go", "on"]
}

test "a bar in a call sign or a map reference is only a space" {
  message = each(
    "Kinglake | Tkr 1",
    "Kinglake Tanker | 1",
    "Kinglake | FCV",
    "tanker|7",
    "Kinglake | Tanker",
    "send Dixons | Creek | Tanker 1",
    "grid | 123 | 456",
    "123|456",
    "Melway 45 | K12",
    "-37.8136, | 144.9631",
    "S37 | 48.816 | E144|57.786",
  )
  expect lines_for(message, list) == lines_for(message.replace(" | ", " ").replace("|", " "), list)
  expect lines_for(message, list).size == 1
}

test "a full stop makes the pause where a bar is taken to be in a call sign or a reference" {
  expect lines_for(each("400 | 500", "tell Jo | Tanker 1"), list).size == 1
  expect lines_for(each("400. 500", "tell Jo. Tanker 1"), list).size == 2
}

expect lines_for("send | Tanker 1 | now", list) == ["send", "Tanker one", "now"]

test "an offer is carried out in a phrase that a bar cuts, and a word is spelled once" {
  offered = reading_for("Go to Bell Rd", list).risks.map(risk => risk.key)
  bell = "I spell Bell: Bravo Echo Lima Lima"
  expect lines_for("Go to Bell | Rd", list, accepted: offered) == ["Go to Bell", "Road", bell]
  expect lines_for("Go to Bell | Rd now", list, accepted: offered, marks: ["bell"])
    == ["Go to Bell", bell, "Road", "now"]
  expect lines_for("Go to Bell | Rd now", list, marks: ["bell"]) == ["Go to Bell", bell, "Road now"]
}

test "a sign that's said stays on its own side of a bar" {
  expect lines_for(each("Smith | & Jones", "Smith|&Jones"), list) == ["Smith", "and Jones"]
  expect lines_for("Smith & | Jones", list) == ["Smith and", "Jones"]
  expect lines_for("Stop. | & wait", list) == ["Stop.", "and wait"]
  expect lines_for("20 | % of it", list) == ["figures two zero", "percent of it"]
  expect lines_for("10 | % - 20%", list)
    == ["figures one zero", "percent dash figures two zero percent"]
  expect repeated_for("20 | % of it", list) == ["figures two zero percent"]
}

test "a sign between a bar and another pause is said by itself" {
  expect lines_for("20 | %", list) == ["figures two zero", "percent"]
  expect lines_for("20 | %, windy", list) == ["figures two zero", "percent,", "windy"]
  expect lines_for("20 | % | windy", list) == ["figures two zero", "percent", "windy"]
}

test "a bar doesn't move punctuation, a dash between numbers or a reference's last sign" {
  message = each("Go |, now", "Go now |.", "10 | - 20", "-37.81°, 144.96 | °")
  expect lines_for(message, list) == lines_for(message.replace("|", ""), list)
}
