// Draws call signs, types each in the ways that a writer might, and moves it along a message.
import ./english { digit_names }
import ./reading { Reading }
import ./samples {
  brigade_text, kinglake, pieces_for, repeated_for, said_for, vocabulary_of, with_litres,
}
import ./tokens { tokenize }

// Wherever it falls in a piece, it has no pause in it, and is all that's repeated back.
fn expect_whole(call_sign: Str, list: Str) {
  local = vocabulary_of(list)
  for start in 1..=7 {
    end = start + tokenize(call_sign).size
    reading = Reading.of("{"send ".repeat(start)}{call_sign} off back home today", local, [])
    said = reading.lines(local.brigade.alphabet).join(" | ")
    expect (said, reading.pieces.any(piece => start < piece.span.end < end)) == (said, false)
    expect (said, reading.repeats.map(each => (each.span.start, each.span.end)))
      == (said, [(start, end)])
  }
}

type Number = Int where 100 <= it <= 999

const tens = ["twenty", "thirty", "forty", "fifty", "sixty", "seventy", "eighty", "ninety"]

test "a listed number is whole, however it's spaced or put into words" (number: Number) {
  digits = [number / 100, number / 10 % 10, number % 10]
  words = digits.map(digit => digit_names[digit])
  var wordings: List<Text> = [
    "{digits[0]} {digits[1]} {digits[2]}",
    "{digits[0]} {digits[1]}{digits[2]}",
    words.join(" "),
    words.join("-"),
    words.join(" ").replace("zero", "oh"),
    words.join(" ").replace("three", "tree"),
  ]
  if digits[1] >= 2 {
    wordings.push("{words[0]} {tens[digits[1] - 2]} {words[2]}".replace(" zero", ""))
  }

  if digits[0] == digits[1] { wordings.push("double {words[1]} {words[2]}") }
  for wording in wordings {
    expect_whole("Helitak {wording}", "[call signs]\nHelitak {number}\n[alphabet]\n3 = tree")
  }
}

test "a call sign is whole with any of its parts changed or left out" {
  place = each("Wattle Flat ", "wattle flat ", "", "Dixons Creek ", "Healesville ")
  number = each("1", "7", "seven", "one oh five")
  letter = each("", " Alpha", " bravo", "-B", " C")
  expect_whole("{place}Tanker {number}{letter}", "[call signs]\nWattle Flat Tanker 1 Alpha")
}

test "a call sign that's typed without its number is whole" {
  expect_whole(
    each("Wattle Flat Tanker", "wattle flat tanker", "WATTLE FLAT TANKER"),
    "[call signs]\nWattle Flat Tanker 1",
  )
}

test "a call sign that's typed without its number doesn't cut a longer name short" {
  expect_whole("Strike Team Leader", "[call signs]\nStrike Team 1204 Leader")
  expect_whole("Yarra Glen Control", "[call signs]\nYarra Glen 1")
}

test "a call sign that's listed with no number ends there" {
  expect repeated_for("Yea Pumper 3 crew on board", kinglake)
    == ["Yea Pumper", "figures three crew"]
  expect repeated_for("Yea Pumper 1,000 litres left", kinglake)
    == ["Yea Pumper", "figures one zero zero zero litres"]
  expect not said_for("Yea Pumper 1,000 litres left", kinglake).contains("comma")
}

test "a quantity isn't part of a call sign" {
  (message, repeated) = each(
    ("Send a tanker 500 metres north", "figures five zero zero metres"),
    ("Park the car 200 m from the gate", "figures two zero zero m"),
    ("Tanker 3.5 km from Ninks Road", "figures three decimal five km | Ninks Road"),
    ("Pumper 14:30 on scene", "time one four three zero"),
    ("Pumper 5.5 km out", "figures five decimal five km"),
  )
  expect repeated_for(message, kinglake).join(" | ") == repeated
}

test "a number that's listed, or isn't a quantity, is part of its call sign" {
  (message, call_sign) = each(
    ("Yea Pumper 2, go ahead", "Yea Pumper two"),
    ("Tanker 7 crew are safe", "Tanker seven"),
    ("Pumper 5 km out", "Pumper five"),
  )
  expect repeated_for(message, kinglake) == [call_sign]
  expect said_for(message, kinglake).starts_with(call_sign)
}

test "another brigade's call sign is whole, even if its name ends as a listed one does" {
  (message, call_sign) = each(
    ("Proceed at once to meet Kangaroo Flat Tanker 1", "Kangaroo Flat Tanker one"),
    ("meet Kangaroo | Flat Tanker 1", "Kangaroo Flat Tanker one"),
    ("Please go and tell Yea Tanker No. 1", "Yea Tanker No. one"),
    ("Send Wattle Flat Tanker 1", "Wattle Flat Tanker one"),
  )
  expect repeated_for(message) == [call_sign]
  expect said_for(message).ends_with(call_sign)
}

test "a call sign is whole, however much of a listed name its brigade shares" {
  place = each("Yea", "Kangaroo", "Big Kangaroo", "Flat Rock", "Wattle Glen")
  shared = each("", " Flat", " Flat North", " Upper Wattle Flat North")
  number = each("1", "7", "No. 1", "no 7", "number one", "#1")
  expect_whole("{place}{shared} Tanker {number}", "[call signs]\nWattle Flat North Tanker 1")
}

test "a brigade's name of two words or more stays with its call sign at the start of a sentence" {
  name = each("Kangaroo Ground", "Kangaroo Flat", "Wattle Glen", "North Wattle Flat")
  lead = each("", "Wait. ")
  expect repeated_for("{lead}{name} Tanker 1 is here") == ["{name} Tanker one"]
}

test "the word before a call sign that's typed in full is no part of it" {
  call_sign = each("Wattle Flat Tanker", "Wattle Flat Tanker No.")
  expect repeated_for("Send {call_sign} 1") == ["{call_sign} one"]
  expect repeated_for("tell Jo {call_sign} 1 is here") == ["Jo", "{call_sign} one"]
  expect repeated_for("tell Jo Firecom is here") == ["Jo", "Firecom"]
  expect repeated_for("Send Tanker No. 1") == ["Tanker No. one"]
}

test "standard words that start a sentence are no part of the call sign after them" {
  expect said_for("Mayday Mayday Mayday | Tanker 1") == "Mayday Mayday Mayday | Tanker one"
  message =
    each("Mayday Mayday Mayday | Tanker 1", "Mayday Mayday Mayday Tanker 1", "Red Flag | Tanker 1")
  expect repeated_for(message) == ["Tanker one"]
  expect repeated_for("Red Hill Tanker 1 is here") == ["Red Hill Tanker one"]
}

test "a call sign keeps its letter, even if that's also a word or a unit" {
  expect said_for("Tell them that Car 1 A is at the gate").contains("Car one Alpha")
  expect repeated_for("Tell them that Car 1 A is at the gate") == ["Car one Alpha"]
  (letter, word) = each(("I", "India"), ("L", "Lima"), ("M", "Mike"), ("X-ray", "X-ray"))
  expect said_for("Car 1 {letter}, go ahead", with_litres) == "Car one {word}, | go ahead"
  expect repeated_for("Car 1 {letter}, go ahead", with_litres) == ["Car one {word}"]
}

test "a call sign takes no I that leads a word, and no unit after a number that isn't listed" {
  expect repeated_for("Car 1 I need water") == ["Car one"]
  expect repeated_for("Car 20 L", with_litres) == ["figures two zero litres"]
}

const aircraft = "[call signs]\nHelitak 331\nStrike Team 0812\n"

test "a call sign stays whole when its number is typed as it's said" {
  call_sign = each(
    "Helitak three thirty one",
    "Helitak 3 3 1",
    "Helitak tree tree one",
    "Strike Team 08 12",
    "Tanker one oh five",
  )
  expect pieces_for("we will now send {call_sign}", brigade_text + aircraft).ends_with(call_sign)
}

test "a call sign stays whole with another letter or brigade, or with no number" {
  call_sign = each("Car 2 Bravo", "Dixons Creek Tanker 1", "wattle flat tanker")
  expect pieces_for("we will now send {call_sign} home today").contains(call_sign)
  expect repeated_for("send {call_sign}").size == 1
}
