import ./samples { lines_for, reading_for, repeated_for, warnings_for, with_litres }

expect lines_for("Tanker 2 4000 litres needed at grid 123 456.") == [
  "Tanker two",
  "figures four zero zero zero litres",
  "needed at",
  "grid one two tree four five six.",
]

expect lines_for("...").is_empty() and repeated_for("All is well.").is_empty()

expect reading_for("Tanker 2 4000 litres, 3 to go, 4, 5").separations() == ["2 / 4000", "3 / to"]

// The tests from here on use several steps of the reading at once.
const list = "{with_litres}Tkr = Tanker"

test "a message is read through its bars, line breaks and short forms together" {
  message = "Bring 400L | now to grid 123\n456 for Tkr\n7"
  expect lines_for(message, list) == [
    "Bring figures four zero zero litres",
    "now to",
    "grid one two tree four five six",
    "for Tanker seven",
  ]
  expect repeated_for(message, list)
    == ["figures four zero zero litres", "grid one two tree four five six", "Tanker seven"]
}

test "a marked word in a wrapped brigade's name is spelled after the whole call sign" {
  message = "Please send Dixons\nCreek Tanker 1 now"
  expect lines_for(message, list, marks: ["dixons"]) == [
    "Please send Dixons Creek Tanker one",
    "I spell Dixons: Delta India X-ray Oscar November Sierra",
    "now",
  ]
  expect repeated_for(message, list, marks: ["dixons"]) == ["Dixons Creek Tanker one"]
}

test "standard words are no part of the wrapped call sign and position between them" {
  message = "Mayday Mayday Tkr\n7 at S37 48.816\nE144 57.786 over"
  position = "Sierra tree seven figures four eight decimal eight one six "
    + "Echo one four four figures five seven decimal seven eight six"
  expect lines_for(message, list) == ["Mayday Mayday Tanker seven at", position, "over"]
  expect repeated_for(message, list) == ["Tanker seven", position]
}

test "lines that end in full stops aren't joined into a call sign" {
  message = "2 tankers.\n1 pumper.\n12 crew"
  expect lines_for(message, list)
    == ["figures two tankers.", "figures one pumper.", "figures one two crew"]
  expect repeated_for(message, list)
    == ["figures two tankers", "figures one pumper", "figures one two crew"]
}

test "square brackets keep a name whole, and a listed road in them still draws its warning" {
  road = "Go to [Upper Bell Road] now"
  expect lines_for(road, list) == ["Go to Upper Bell Road now"]
  expect repeated_for(road, list) == ["Upper Bell Road"]
  expect warnings_for(road, list) == ["Bell Road could be heard as Dell Road (road)"]

  person = "Ask for [J. Smith] at the gate"
  expect lines_for(person, list) == ["Ask for J. Smith", "at the gate"]
  expect repeated_for(person, list) == ["J. Smith"]
}

test "X-ray is the letter of a call sign and of a reference, between standard words" {
  message = "Roger Car 1 X-ray, go to Melway 45 X-ray 12 over"
  expect lines_for(message, list)
    == ["Roger Car one X-ray,", "go to", "Melway four five X-ray one two", "over"]
  expect repeated_for(message, list) == ["Car one X-ray", "Melway four five X-ray one two"]
}

test "a range of percentages has dash said in it, and is two items to repeat back" {
  expect lines_for("Humidity 10%-15%", list)
    == ["Humidity figures one zero percent dash", "figures one five percent"]
  expect repeated_for("Humidity 10%-15%", list)
    == ["figures one zero percent", "figures one five percent"]
}
