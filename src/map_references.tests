import ./samples { kinglake, pieces_for, repeated_for, said_for, with_litres }
import ./tokens { as_typed, tokenize }

fn reference_in(message: Str) -> Text? {
  found = tokenize(message)
  for start in 0..found.size {
    if reference_end(found, start) is some(end) { return as_typed(found[start..end]) }
  }

  none
}

const references: List<Text> = [
  "grid 123456",
  "grid 123 456",
  "GRID 1234 5678",
  "grid 123, 456",
  "grid 123-456",
  "Grid ref. 123 456",
  "grid reference: 123 456",
  "grid reference is 123 456",
  "GR123456",
  "map reference 123 456",
  "map 6528 grid 123 456",
  "map 6528 123 456",
  "map 652 123 456",
  "map 123 456",
  "map 6528 GR 123456",
  "grid square AB 123 456",
  "grid is at 1234 5678",
  "MGA94 55 345678 5812345",
  "ref 6528 123 456",
  "Melway 45 K12",
  "melway 145 e 12",
  "page 45, K12",
  "45 K12",
  "55H 0345678 5812345",
  "55 H CU 123 456",
  "zone 55 345678 5812345",
  "MGA 55 345678 5812345",
  "MGA94 zone 55 345678 5812345",
  "easting 345678, northing 5812345",
  "345678 E 5812345 N",
  "123 456",
  "1234 5678",
  "37.8136, 144.9631",
  "37.8 S, 144.9 E",
  "lat -37.81 long 144.96",
  "lat 37 48.81 long 144 57.78",
  `37°48'49"S 144°57'47"E`,
  `37° 48' 49" S, 144° 57' 47" E`,
  "grid 12 34 56",
]

test "a reference is taken whole, without the number after it" {
  reference = each(references)
  rest =
    each("", ".", " now", " 4000 litres", ", 5 tankers", " 5 tankers", ". 100 sheep", ", grid 1")
  expect reference_in("Go to {reference}{rest}") == reference
}

test "figures that are typed one by one, or mistyped, stay together" {
  reference = each(
    "grid 1 2 3 4 5 6",
    "grid one two three four five six",
    "grid 123 45",
    "grid 123 456.7",
    "zone 55 345678 581234",
    "55H 345678 581234",
    "lat 37.8136, 44.9631",
  )
  expect reference_in("Go to {reference} now") == reference
}

test "ordinary numbers aren't references" {
  message = each(
    "Tanker 2 4000 litres",
    "at 1400 4000 litres",
    "houses 112, 114, 116",
    "2.25 3.75",
    "the grid is down",
    "check the map. 2 crews",
    "4000L 2 tankers",
    "a long 200 metres",
  )
  expect reference_in(message) is none
}

test "a reference ends after it starts, and inside the message" (message: Text) {
  found = tokenize("grid 1 {message}")
  for start in 0..found.size {
    if reference_end(found, start) is some(end) { expect start < end <= found.size }
  }
}

expect reference_in("grid 123 456 400 sheep") == "grid 123 456"

type SmallNumber = Int where 1 <= it <= 999

test "a sum or a measure isn't a reference, but a square is" (
  first: SmallNumber,
  second: SmallNumber,
) {
  for between in ["x", "X", " x", " X", "h", "m"] {
    expect reference_in("bring {first}{between}{second}") is none
  }

  for square in [
    "{first}K{second}",
    "{first} K{second}",
    "{first} k{second}",
    "map {first}x{second}",
  ] {
    expect reference_in("go to {square}") == square
  }
}

expect reference_in(each("50x200", "50 m 200")) is none
expect reference_in("55h0345678 5812345") == "55h0345678 5812345"

test "a plate after a square is no part of the reference" {
  message = "Melway 45 K12{each(" ", ", ", " | ")}ABC123"
  expect repeated_for(message)
    == ["Melway four five Kilo one two", "Alpha Bravo Charlie one two tree"]
  expect said_for(message).contains(" | Alpha")
}

test "a call sign's number is no part of the position after it" {
  position = "S37 48.816 E144 57.786"
  expect repeated_for("Wattle Flat Tanker 1 {position}")
    == repeated_for("Wattle Flat Tanker 1, {position}")
  expect said_for("Wattle Flat Tanker 1 {position}").starts_with("Wattle Flat Tanker one | Sierra")
}

test "the numbers on each side of a full stop aren't one reference" {
  (short, full) = ("Used 50L. 120 km travelled", "Used 50 litres. 120 km travelled")
  expect said_for(short, with_litres) == said_for(full, with_litres)
  expect repeated_for(short, with_litres) == repeated_for(full, with_litres)
}

expect repeated_for("rego 1GR-2SW") == ["figures one Golf Romeo two Sierra Whiskey"]

test "two references that are joined by a dash or a slash aren't regrouped" {
  (sign, word) = each(("-", "dash"), ("/", "slash"))
  (first, second) = ("grid one two tree four five six", "figures one two four four five seven")
  expect said_for("Fire from grid 123 456{sign}124 457") == "Fire from | {first} {word} | {second}"
  expect repeated_for("Fire from grid 123 456{sign}124 457") == [first, second]
  expect said_for("Fire from 123 456{sign}124 457").count("|") == 1
  expect said_for("Fire from 123 456{sign}124 457").starts_with("Fire from | ")
  expect repeated_for("grid 123{sign}456") == ["grid one two tree {word} four five six"]
}

test "a reference stays whole when it's typed as it's said" {
  reference = each(
    "grid one oh three four oh six",
    "grid one two tree four five six",
    "grid one twenty three four fifty six",
    "grid double one three four five six",
    "Melway 45 Kilo 12",
    "grid coordinates 123, 456",
    "grid position 12 34 56",
    "55H BE 123 456",
    "55h cu 123 456",
  )
  expect pieces_for("we are now at {reference}").ends_with(reference)
}

test "a reference that's reversed, or has of or is in it, is one piece and one item" {
  (lead, reference) = each(
    ("Fire is at", "144.8631, -37.8136"),
    ("Fire is at", "144.8631 -37.8136"),
    ("Fire is at a", "grid of 123, 456"),
    ("Our", "lat is -37.5321 and long is 145.3402"),
    ("Our", "latitude is -37.5321 and longitude is 145.3402"),
  )
  expect pieces_for("{lead} {reference}", kinglake).ends_with(reference)
  expect repeated_for("{lead} {reference}", kinglake).size == 1
}

test "X-ray is a letter in a reference" {
  expect said_for("Melway 45 X-ray 12") == "Melway four five X-ray one two"
  expect repeated_for("Melway 45 X-ray 12") == ["Melway four five X-ray one two"]
}
