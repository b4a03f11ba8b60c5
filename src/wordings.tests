// Builds map references from the separate choices that a writer makes, and not from a list of
// forms.
import ./brigade { Brigade }
import ./english { Digit, digit_names }
import ./reading { Reading }
import ./samples { wattle_flat }
import ./tokens { tokenize }
import ./vocabulary { Vocabulary }

// Returns the references that aren't said in one piece and repeated back whole, or that run into
// the number after them.
fn broken(references: [Text]) -> Text {
  alphabet = wattle_flat().alphabet
  local = Vocabulary.of(Brigade { alphabet })
  references
    .filter(reference => {
      (start, end) = (4, 4 + tokenize(reference).size)
      reading = Reading.of("we are now at {reference} 450 sheep", local, [])
      reading.pieces.any(piece => start < piece.span.end < end)
        or not reading.repeats.any(repeat => repeat.span.start == start and repeat.span.end >= end)
        or not reading.lines(alphabet).join(" ").contains("figures four five zero")
    })
    .join(" | ")
}

// Each * stands for the figures.
const angle_names = [
  ("lat *", "long *"),
  ("lat. *", "lng. *"),
  ("latitude: *", "longitude: *"),
  ("lat is *", "long is *"),
  ("latitude is *", "longitude *"),
  ("lat * S", "lon * E"),
  ("S *", "E *"),
  ("S*", "E*"),
  ("* S", "* E"),
  ("* s", "* e"),
  ("* south", "* east"),
]

const angles = [
  ("37.8136", "144.9631"),
  ("37°48'", "144°57'"),
  ("37º48'", "144º57'"),
  ("37 48 49", "144 57 47"),
  ("37 48.81", "144 57.78"),
  (`37° 48' 49.2"`, `144° 57' 47.1"`),
  ("37 degrees 48 minutes", "144 degrees 57 minutes"),
]

const grid_names = [
  ("easting *", "northing *"),
  ("easting is *", "northing is *"),
  ("E *", "N *"),
  ("E*", "N*"),
  ("* E", "* N"),
  ("* mE", "* mN"),
  ("* east", "* north"),
]

const grids = [("123", "456"), ("1234", "5678"), ("345678", "5812345"), ("345 678", "581 234")]

fn positions(names: [(Str, Str)], figures: [(Str, Str)]) -> List<Text> {
  var found = List<Text>()
  for (first_name, second_name) in names {
    for (first_figures, second_figures) in figures {
      first = first_name.replace("*", first_figures)
      second = second_name.replace("*", second_figures)
      for link in [" ", ", ", "; ", " / ", " and ", ", and "] {
        found += ["{first}{link}{second}", "{second}{link}{first}"]
      }
    }
  }

  found
}

test "a position is whole, however its halves are named, written, linked and ordered" {
  expect broken(positions(angle_names, angles)) == ""
  expect broken(positions(grid_names, grids)) == ""
}

test "a number before a position doesn't take its first letter" {
  local = Vocabulary.of(Brigade {})
  lead = each("Tanker 7", "Tanker 12", "Helitak 331")
  lettered = [("S *", "E *"), ("S*", "E*")]
  references = positions(lettered, angles) + positions([("E *", "N *"), ("E*", "N*")], grids[1..3])
  split = references.filter(reference => {
    Reading.of("{lead} {reference}", local, []).pieces.any(piece => piece.span.start > 2)
  })

  expect split.join(" | ") == ""
}

test "a position with no names is whole, whichever half comes first" {
  var references = List<Text>()
  for (latitude, longitude) in [
    ("-37.8136", "144.8631"),
    ("\u{2212}12.4", "130.8"),
    ("-42.88°", "147.33°"),
    ("-37°48'", "144°57'"),
    ("37.814", "144.863"),
  ] {
    for link in [" ", ", ", "; ", " / "] {
      references += ["{latitude}{link}{longitude}", "{longitude}{link}{latitude}"]
    }
  }

  expect broken(references + ["144.8631,-37.8136"]) == ""
}

test "a grid is whole, whatever leads up to its figures" {
  cue = each("grid", "Grid ref", "grid reference", "map 6528 GR")
  lead = each(" ", ": ", " is ", " at ", " of ", " OF ")
  figures = [
    "123, 456",
    "123 456",
    "1234, 5678",
    "12 34 56",
    "AB 123 456",
    "one oh three four oh six",
  ]
  expect broken(figures.map(each => "{cue}{lead}{each}")) == ""
}

test "any square may follow a zone, even if it spells a word" {
  var references = List<Text>()
  for column in "ABCDEFGH".chars {
    for row in "ABCDEFGHJKLMNPQRSTUV".chars { references.push("55H {column}{row} 123 456") }
  }

  expect broken(references) == ""
}

type Wording = name(Digit) | oh | tree | double(Digit) | teen | tens(Digit)

fn Wording.text(self) -> Text {
  match self {
    :name(digit) => digit_names[digit]
    :oh => "oh"
    :tree => "tree"
    :double(digit) => "double {digit_names[digit]}"
    :teen => "thirteen"
    :tens(digit) => "forty {digit_names[max(digit, 1)]}"
  }
}

test "six figures are whole, however each is put into words" (wordings: [Wording; 6]) {
  var words = List<Text>(), figures = 0
  for wording in wordings {
    size = if wording is :name(_) | :oh | :tree { 1 } else { 2 }
    if figures + size <= 6 {
      words.push(wording.text())
      figures += size
    }
  }

  words.grow_by(6 - figures, "one")
  expect broken(["grid {words.join(" ")}"]) == ""
}
