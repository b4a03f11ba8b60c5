import ./details { find_details }
import ./samples { Part, message_of, wattle_flat }
import ./tokens { as_typed, tokenize }

fn pieces_of(message: Str) -> Text {
  found = tokenize(message)
  pieces = cut_into_pieces(found, find_details(found, wattle_flat().words), [])
  pieces.map(piece => as_typed(found[piece.start..piece.end])).join(" | ")
}

expect pieces_of("") == ""
expect pieces_of("Tanker 2, go north. Over") == "Tanker 2 | go north | Over"

test "pauses fall between phrases" {
  expect pieces_of("proceed to the dam on Old Coach Road and wait for further orders")
    == "proceed to the dam | on Old Coach Road | and wait for further orders"
}

test "numbers that would run together are kept apart" {
  expect pieces_of("Tanker 2 4000 litres") == "Tanker 2 | 4000 litres"
  expect pieces_of("Tanker 1 to base") == "Tanker 1 | to base"
  expect pieces_of("bring two twenty litre drums") == "bring two | twenty litre drums"
  expect pieces_of("grid 123 456 2 crews") == "grid 123 456 | 2 crews"
}

test "a long map reference stays whole, even at its comma" {
  expect pieces_of("meet at easting 345678, northing 5812345 now")
    == "meet at | easting 345678, northing 5812345 | now"
}

test "no call sign or map reference is split, whatever is around it" (parts: List<Part>) {
  found = tokenize(message_of(parts))
  pieces = cut_into_pieces(found, find_details(found, wattle_flat().words), [])
  var start = 0
  for part in parts {
    end = start + tokenize(part.text).size
    if part.is_unbreakable { expect not pieces.any(piece => start < piece.end < end) }
    start = end
  }
}

expect pieces_of("wind change expected from the south west at dusk")
  == "wind change expected | from the south west at dusk"

expect pieces_of("Wattle Flat Control this is Wattle Flat Tanker 1")
  == "Wattle Flat Control | this is Wattle Flat Tanker 1"
