import ./samples { brigade_text, heard_for, repeated_for, said_for }

test "a line break doesn't cut a reference or a call sign" {
  message = "Crew is trapped at grid 123\n456 and Tanker\n7 is close"
  expect said_for(message)
    .ends_with("| grid one two tree four five six | and Tanker seven is close")
  expect repeated_for(message) == ["grid one two tree four five six", "Tanker seven"]
  expect said_for("-37.8136\n144.9631") == said_for("-37.8136 144.9631")
  expect repeated_for("-37.8136\n144.9631") == [said_for("-37.8136\n144.9631")]
}

expect said_for("Go now\nStay there") == "Go now | Stay there"

const list = """
  {brigade_text}
  [call signs]
  Yea Pumper
  Helitak 331
  Kinglake FCV
  [short forms]
  Tkr = Tanker
  FCV = forward command vehicle
  SW = south west
  L = litres
  """

const unbreakable = [
  "grid 123 456",
  "grid ref. 123, 456",
  "grid of 123, 456",
  "grid one oh three four oh six",
  "map 6528 GR 123456",
  "804 917",
  "Melway 45 K12",
  "Melway 45 X-ray 12",
  "55H 0345678 5812345",
  "55H SW 123 456",
  "E 345678 N 5812345",
  "-37.8136 144.9631",
  "144.8631 -37.8136",
  "37.81 south 144.96 east",
  "lat is -37.5321 and long is 145.3402",
  "S37 48.816 E144 57.786",
  `37° 48' 49" S 144° 57' 47" E`,
  "Tanker 7",
  "Tkr 7",
  "Tanker twenty one",
  "Wattle Flat Tkr 1",
  "Wattle Flat Tanker",
  "Kangaroo Flat Tanker No. 1",
  "Dixons Fire Tanker 1",
  "Helitak three thirty one",
  "Kinglake FCV",
  "Car 1 L",
  "Car 2 Bravo",
]

const line_breaks = [" ", "\n", " \n", "\r\n", "\n  ", "\n\n", " |\n"]

// Returns the references and call signs that are read differently when they're wrapped.
fn changed_by_wrapping(gaps: [u8], before: Str, after: Str) -> List<Text> {
  unbreakable.filter_map(whole => {
    var wrapped = ""
    for at, word in whole.words().list() {
      if at > 0 {
        wrapped.add(line_breaks[gaps[at % gaps.size] % line_breaks.size])
      }

      wrapped.add(word)
    }

    if heard_for(before + wrapped + after, list) != heard_for(before + whole + after, list) {
      wrapped
    } else {
      none
    }
  })
}

test "a reference or a call sign is read the same, wherever it's wrapped" (gaps: [u8; 7]) {
  expect changed_by_wrapping(gaps, "Burnt 20 L SW\nof here | so send ", " off home\nGo now") == []
}

test "a reference or a call sign is read the same when it's wrapped at every space" {
  expect changed_by_wrapping([1], "send ", each("", " now", "\nGo now")) == []
  expect changed_by_wrapping([1], "send ", "\nHectares burnt: 20")
    == ["Tanker\n7", "Tkr\n7", "Tanker\ntwenty\none"]  // With a space too, these are quantities.
  expect repeated_for("send Yea Pumper\n2\nGo now", list) == ["Yea Pumper two"]
}

test "a position isn't cut by the figures that end the line before" {
  position = "E 345678 N 5812345"
  expect said_for("{each("GR123456", "-37.8136, 144.9631")}\n{position}")
    .ends_with(said_for(position))
}

test "a line break outside a reference or a call sign is a pause" {
  (first, second) = each(
    ("Go to grid 123 456", "Tanker 7 is close"),
    ("send Tanker 1", "2 crew are hurt"),
    ("ask for Jo", "Smith is safe"),
    ("bring 20", "sheep"),
    ("Exercise only\nMayday Mayday Mayday", "Tanker 1 is trapped"),
    ("go to zone B.", "20 people are there"),
  )
  expect said_for("{first}\n{second}") == "{said_for(first)} | {said_for(second)}"
  expect repeated_for("{first}\n{second}") == repeated_for(first) + repeated_for(second)
}
