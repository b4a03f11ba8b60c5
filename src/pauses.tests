import ./brigade { LocalWord }
import ./details { find_details }
import ./samples { Part, message_of, wattle_flat }
import ./tokens { as_typed, tokenize }

fn pieces_of(message: Str) -> Text {
  found = tokenize(message)
  pieces = cut_into_pieces(found, find_details(found, wattle_flat().words), [])
  pieces.map(piece => as_typed(found[piece.start..piece.end])).join(" | ")
}

expect pieces_of("") == ""
expect pieces_of("Tanker 2, go north. Over") == "Tanker 2 | go north | Over"

test "pauses fall between phrases" {
  expect pieces_of("proceed to the dam on Old Coach Road and wait for further orders")
    == "proceed to the dam | on Old Coach Road | and wait for further orders"
}

test "numbers that would run together are kept apart" {
  expect pieces_of("Tanker 2 4000 litres") == "Tanker 2 | 4000 litres"
  expect pieces_of("Tanker 1 to base") == "Tanker 1 | to base"
  expect pieces_of("bring two twenty litre drums") == "bring two | twenty litre drums"
  expect pieces_of("grid 123 456 2 crews") == "grid 123 456 | 2 crews"
}

test "a long map reference stays whole, even at its comma" {
  expect pieces_of("meet at easting 345678, northing 5812345 now")
    == "meet at | easting 345678, northing 5812345 | now"
}

test "no call sign or map reference is split, whatever is around it" (parts: List<Part>) {
  expect_whole(parts, wattle_flat().words)
}

fn expect_whole(parts: [Part], words: [LocalWord]) {
  found = tokenize(message_of(parts))
  pieces = cut_into_pieces(found, find_details(found, words), [])
  var start = 0
  for part in parts {
    end = start + tokenize(part.text).size
    if part.is_unbreakable { expect not pieces.any(piece => start < piece.end < end) }
    start = end
  }
}

expect pieces_of("wind change expected from the south west at dusk")
  == "wind change expected | from the south west at dusk"

expect pieces_of("Wattle Flat Control this is Wattle Flat Tanker 1")
  == "Wattle Flat Control | this is Wattle Flat Tanker 1"

test "a reference after a temperature isn't taken for the minutes of an angle" {
  expect pieces_of("Melway 45 K12 -2.5° 804 917").ends_with("| 804 917")
}

test "no call sign or map reference is split, whichever three parts meet" {
  words = wattle_flat().words
  for first in Part.all {
    for second in Part.all {
      for third in Part.all { expect_whole([first, second, third], words) }
    }
  }
}

test "one reference doesn't swallow the start of the next" {
  expect pieces_of("Melway 45 K12 -2.5° , 55H 0345678 5812345")
    == "Melway 45 K12 | 2.5 | 55H 0345678 5812345"
  expect pieces_of("grid 12 34 55H 0345678 5812345") == "grid 12 34 55H 0345678 5812345"
}

expect pieces_of("Melway 45 K12 20 sheep") == "Melway 45 K12 | 20 sheep"
expect pieces_of("grid 123 456 400 sheep") == "grid 123 456 | 400 sheep"
