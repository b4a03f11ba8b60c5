import ./samples { wattle_flat }
import ./tokens { as_typed }

// Returns the details in order, with those that overlap made into one.
fn merged(details: [Detail]) -> List<Detail> {
  var wholes = List<Detail>()
  for detail in details.sorted_by(each => (each.start, -each.end)) {
    if edit wholes.last() is some(last) and detail.start < last.end {
      last.end = max(last.end, detail.end)
    } else {
      wholes.push(detail)
    }
  }

  wholes
}

fn details_in(message: Str, words: [LocalWord] = wattle_flat().words) -> List<Text> {
  found = tokenize(message)
  merged(find_details(found, words)).map(detail => {
    "{detail.kind.name}: {as_typed(found[detail.start..detail.end])}"
  })
}

expect details_in("Tanker 2 4000 litres to 14 bell rd, grid 123 456. Ask for Jo Smith, Over") == [
  "call_sign: Tanker 2",
  "number: 4000 litres",
  "number: 14",
  "road: bell rd",
  "map_reference: grid 123 456",
  "name: Jo Smith",
]

test "a call sign is found however it's typed" {
  call_sign = each(
    "Wattle Flat Tanker 1",
    "WATTLE FLAT TANKER ONE",
    "tanker-1",
    "Tanker1",
    "Tanker 7",
    "Tanker No. 2",
    "Tanker twenty one",
    "Car 1 Alpha",
    "car 2",
    "firecom",
  )
  expect details_in("tell {call_sign} to wait") == ["call_sign: {call_sign}"]
}

expect details_in("give the tanker 4000 litres") == ["number: 4000 litres"]
expect details_in("Send a tanker. 2 crew are hurt") == ["number: 2 crew"]
expect details_in("Wind 40 km/h at Mt. Misery Rd.") == ["number: 40 km/h", "road: Mt. Misery Rd"]
expect details_in("go to [the old 7 mile peg] now") == ["bracketed: the old 7 mile peg"]
expect details_in("Tanker 100 123 456") == ["call_sign: Tanker 100 123 456"]

test "a road doesn't hide a call sign that overlaps it" {
  words = brigade.parse("[roads]\nMount Bell\n[call signs]\nBell 1").words
  expect details_in("Mount Bell 1", words) == ["road: Mount Bell 1"]
}

test "a call sign may have punctuation of its own" {
  words = brigade.parse("[call signs]\nControl, North").words
  expect details_in("call control, north", words) == ["call_sign: control, north"]
}

test "a listed call sign's number doesn't start a map reference" {
  words = brigade.parse("[call signs]\nHelitak 331").words
  expect details_in("Helitak 331 123 456", words)
    == ["call_sign: Helitak 331", "map_reference: 123 456"]
}
