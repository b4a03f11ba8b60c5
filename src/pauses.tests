import ./brigade { LocalWord }
import ./recognition { find_details }
import ./samples { Part, message_of, pieces_for, wattle_flat }
import ./tokens { tokenize }

expect pieces_for("") == ""
expect pieces_for("Tanker 2, go north. Over") == "Tanker 2 | go north | Over"

test "pauses fall between phrases" {
  expect pieces_for("proceed to the dam on Old Coach Road and wait for further orders")
    == "proceed to the dam | on Old Coach Road | and wait for further orders"
}

test "numbers that would run together are kept apart" {
  expect pieces_for("Tanker 2 4000 litres") == "Tanker 2 | 4000 litres"
  expect pieces_for("Tanker 1 to base") == "Tanker 1 | to base"
  expect pieces_for("bring two twenty litre drums") == "bring two | twenty litre drums"
  expect pieces_for("grid 123 456 2 crews") == "grid 123 456 | 2 crews"
}

test "a long map reference stays whole, even at its comma" {
  expect pieces_for("meet at easting 345678, northing 5812345 now")
    == "meet at | easting 345678, northing 5812345 | now"
}

test "no call sign or map reference is split, whatever is around it" (parts: List<Part>) {
  expect_whole(parts, wattle_flat().words)
}

fn expect_whole(parts: [Part], words: [LocalWord]) {
  found = tokenize(message_of(parts))
  pieces = cut_into_pieces(found, find_details(found, words), [])
  var start = 0
  for part in parts {
    end = start + tokenize(part.text).size
    if part.is_unbreakable { expect not pieces.any(piece => start < piece.end < end) }
    start = end
  }
}

expect pieces_for("wind change expected from the south west at dusk")
  == "wind change expected | from the south west at dusk"

expect pieces_for("Wattle Flat Control this is Wattle Flat Tanker 1")
  == "Wattle Flat Control | this is Wattle Flat Tanker 1"

test "a reference after a temperature isn't taken for the minutes of an angle" {
  expect pieces_for("Melway 45 K12 -2.5° 804 917").ends_with("| 804 917")
}

test "no call sign or map reference is split, whichever three parts meet" {
  words = wattle_flat().words
  for first in Part.all {
    for second in Part.all {
      for third in Part.all { expect_whole([first, second, third], words) }
    }
  }
}

test "one reference doesn't swallow the start of the next" {
  expect pieces_for("Melway 45 K12 -2.5° , 55H 0345678 5812345")
    == "Melway 45 K12 | 2.5 | 55H 0345678 5812345"
  expect pieces_for("grid 12 34 55H 0345678 5812345") == "grid 12 34 55H 0345678 5812345"
}

expect pieces_for("Melway 45 K12 20 sheep") == "Melway 45 K12 | 20 sheep"
expect pieces_for("grid 123 456 400 sheep") == "grid 123 456 | 400 sheep"

test "a latitude goes with its longitude, and not with the reference before it" {
  expect pieces_for("map 4827 GR 000472 -35.6935, 149.2031")
    == "map 4827 GR 000472 | 35.6935, 149.2031"
  expect pieces_for("grid 12 34 37.8136, 144.9631") == "grid 12 34 | 37.8136, 144.9631"
}

test "a six-figure reference takes nothing more but a northing" {
  expect pieces_for("grid 123456 345678 5812345") == "grid 123456 | 345678 5812345"
  expect pieces_for("grid 123456 40000 litres") == "grid 123456 | 40000 litres"
  expect pieces_for("grid 345678 5812345") == "grid 345678 5812345"
}

expect pieces_for("804 917 long grass") == "804 917 | long grass"

expect pieces_for("lat -37.475 long 142.400 330567 5297375")
  == "lat -37.475 long 142.400 | 330567 5297375"

test "the seconds of a longitude aren't taken for a zone" {
  expect pieces_for(`36° S, 144° 37' 49" E 45891 301642 5715034`).ends_with("301642 5715034")
}

test "a short reference doesn't take what can't be part of it" {
  expect pieces_for("grid 6714 7 9,458") == "grid 6714 7 | 9,458"
  expect pieces_for("grid 6714 37.9° 458 910") == "grid 6714 | 37.9 | 458 910"
  expect pieces_for("grid 6714 12345 345678 5812345").ends_with("345678 5812345")
}

test "a time is never part of the number beside it" {
  expect pieces_for("at 123 456 9:15") == "at | 123 456 | 9:15"
  expect pieces_for("grid 1234 14:30") == "grid 1234 | 14:30"
  expect pieces_for("14:30 123 456") == "14:30 | 123 456"
  expect pieces_for("10:15 10:45") == "10:15 | 10:45"
  expect pieces_for("map at 14:30 400 sheep") == "map at 14:30 | 400 sheep"
}

test "a square bracket between two numbers keeps them apart" {
  expect pieces_for("[post 578] 123 456") == "post 578 | 123 456"
  expect pieces_for("123 456 [578 post]") == "123 456 | 578 post"
  expect pieces_for("Tanker seven [two mile peg]") == "Tanker seven | two mile peg"
  expect pieces_for("meet at grid [123 456]") == "meet at | grid [123 456"
}

test "a listed call sign doesn't take the number after it, even in words" {
  expect pieces_for("Pumper five two crew") == "Pumper five | two crew"
  expect pieces_for("Tanker two two crew") == "Tanker two | two crew"
  expect pieces_for("Tanker one two three crew") == "Tanker one two | three crew"
}

test "a call sign's own number stays whole when it's typed in words" {
  expect pieces_for("Tanker one two go") == "Tanker one two go"
  expect pieces_for("Tanker seven two go") == "Tanker seven two go"
  expect pieces_for("Pumper five two, go") == "Pumper five two | go"
  expect pieces_for("Car one two Alpha go") == "Car one two Alpha go"
}

test "a number in words doesn't take the next one" {
  expect pieces_for("twenty five two crew") == "twenty five | two crew"
  expect pieces_for("two hundred three hundred") == "two hundred | three hundred"
  expect pieces_for("two thousand three hundred") == "two thousand three hundred"
  expect pieces_for("two Five Mile Road", "[roads]\nFive Mile Road") == "two | Five Mile Road"
}

expect pieces_for("4 21st Street") == "4 | 21st Street"

test "each letter that's spelled counts towards a piece's length" {
  expect pieces_for("go to grid AB 12") == "go | to grid AB 12"
}

test "square brackets hold even if they open or close with others" {
  expect pieces_for("[[a b] c d e f g h]") == "a b] c d e f g h"
  expect pieces_for("[a b c d e f [g h]]") == "a b c d e f [g h"
}

test "positions in a row are told apart by how the first one is written" {
  expect pieces_for("-37.81, 144.96, -37.82, 144.97") == "37.81, 144.96 | 37.82, 144.97"
  expect pieces_for("37.812 144.963 37.823 144.974") == "37.812 144.963 | 37.823 144.974"
  expect pieces_for("-37.8136, 144.9631, 12.5 km") == "37.8136, 144.9631 | 12.5 km"
  expect pieces_for("120.5, 35.2") == "120.5 | 35.2"
}

test "a grid or a zone of something else isn't a reference" {
  message =
    each("a grid of 4 streets", "a grid of 1000 metres", "a zone of 100, 200 metres", "a map of 3")
  expect find_details(tokenize(message), []).all(detail => detail.kind is :number)
}
