// Puts each letter, as a capital and as its word, wherever a call sign or a reference can have one.
import ./alphabet { Alphabet }
import ./samples { heard_for, repeated_for, said_for, with_litres }

// Returns the ways to type a letter that aren't read as B is, in the place of the *.
fn unlike_bravo(message: Str, list: Str = with_litres) -> List<Text> {
  var unlike = List<Text>()
  for letter in "ABCDEFGHIJKLMNOPQRSTUVWXYZ".chars {
    word = Alphabet.standard().word_for(letter)
    for (typed, bravo, said) in [
      ("{letter}", Text("B"), word),
      (word, Text("Bravo"), word),
      (word.lower_ascii(), Text("Bravo"), word.lower_ascii()),
      (word.upper_ascii(), Text("Bravo"), word.upper_ascii()),
    ] {
      if heard_for(message.replace("*", typed), list)
          != heard_for(message.replace("*", bravo), list).replace("Bravo", said) {
        unlike.push(typed)
      }
    }
  }

  unlike
}

test "any letter is read as B is" {
  message = each(
    "Car 1 *",
    "Car 1 *, go ahead",
    "we will now send Car one *. Stay there",
    "Car 1 * 20 crew",
    "we are now at Melway 45 * 12",
  )
  expect unlike_bravo(message) == []
}

test "an I that leads a word isn't a call sign's letter, unless it's listed" {
  message = "Tell them that Car 1 * is here"
  expect unlike_bravo(message) == ["I"]
  list = "[call signs]\nCar 1 {each("I", "India")}"
  expect unlike_bravo(message, list) == []
  expect repeated_for("Car 2 I need water", list) == ["Car two"]
}

expect unlike_bravo("Car 20 *, go ahead") == ["L", "M"]

test "a letter that's a short form is still the letter after another short form" {
  list = "{with_litres}Cr = Car"
  expect unlike_bravo("Cr 1 *, go ahead", list) == []
  expect repeated_for("Cr 20 L", list) == ["figures two zero litres"]
}

test "a word on the next line is only straight after an I if it has no capital" {
  expect repeated_for("Car 1 I\nneed water") == ["Car one"]
  expect repeated_for("Car 1 I\nGo ahead") == ["Car one India"]
}

expect repeated_for("Car 1 Xray, go ahead") == ["Car one Xray"]
expect said_for("left the car 2 A.M.") == "left the car two A. M."

test "X-ray is a letter whatever the brigade says for X" {
  list = "[call signs]\nCar 1 Alpha\n[alphabet]\nX = {each("Xray", "Xerxes")}"
  expect repeated_for("Car 1 X-ray, go ahead", list) == ["Car one X-ray"]
}

test "X-ray is no name by itself, and is some of a code like any other capitals" {
  expect repeated_for("he needs an X-ray now") == []
  expect repeated_for("rego {each("1X-RAY", "1-X-RAY")}")
    == ["figures one X-ray Romeo Alpha Yankee"]
  expect repeated_for("rego {each("X-RAY1", "X-RAY-1")}") == ["X-ray Romeo Alpha Yankee one"]
}
