// Writes a position as an aircraft gives it, with its letters in each place that they could be.
import ./reading { Reading }
import ./samples { kinglake, pieces_for, said_for, vocabulary_of }
import ./tokens { tokenize }
import ./vocabulary { Vocabulary }

// L stands for the letter, D for the degrees and M for what comes after them.
const layouts = ["LD M", "L D M", "D ML", "D M L", "DL M", "D L M", "DLM"]

data Angle { letter: Str, degrees: Text, parts: List<Text> }

fn Angle.typed(self, layout: Str) -> Text {
  layout.replace("D", @degrees).replace("M", @parts.join(" ")).replace("L", @letter)
}

// Returns what a listener writes for it, who starts a new number only on hearing "figures".
fn Angle.copy_made(self) -> Text { ([@degrees] + @parts).join(" ") }

// Returns the figures of each piece, as that listener writes them.
fn copies(reading: Reading, local: Vocabulary) -> List<Text> {
  reading.lines(local.brigade.alphabet).map(line => {
    tokenize(line)
      .map(word => match word.key {
        "figures" => Text(" ")
        "decimal" => Text(".")
        else => if word.figure_count() > 0 { word.key } else { Text("") }
      })
      .join("")
  })
}

// Returns the messages in which no piece has both halves, each with its parts kept apart.
fn miscopied(south: Angle, east: Angle, pairs: [(Str, Str)], lead: Str, link: Str) -> Text {
  local = vocabulary_of("[call signs]\nTanker 1\nCar 1 Alpha")
  var wrong = List<Text>()
  for (first, second) in [(south, east), (east, south)] {
    for (first_layout, second_layout) in pairs {
      message = "{lead}{first.typed(first_layout)}{link}{second.typed(second_layout)} 450 sheep"
      pieces = copies(Reading.of(message, local, []), local)
      if not pieces.any(
        piece => piece.contains(first.copy_made()) and piece.contains(second.copy_made())
      ) {
        wrong.push(message)
      }
    }
  }

  wrong.join(" | ")
}

const leads = ["", "we are now at ", "Tanker 7 ", "Car 1 ", "position "]
const links = [" ", ", ", " and "]

type South = Int where 9 <= it <= 43
type East = Int where 113 <= it <= 153
type Sixty = Int where 0 <= it <= 59

test "degrees and minutes are copied apart, in one piece, wherever the letters are" (
  south: South,
  east: East,
  minutes: [Sixty; 2],
  fractions: [u8; 2],
  lead: u8,
  link: u8,
) {
  expect miscopied(
    Angle { letter: "S", degrees: "{south}", parts: ["{minutes[0].zero_pad(2)}.{fractions[0]}"] },
    Angle { letter: "E", degrees: "{east}", parts: ["{minutes[1]}.{fractions[1]}"] },
    layouts.flat_map(first => layouts.map(second => (first, second))),
    leads[lead % leads.size],
    links[link % links.size],
  ) == ""
}

test "degrees, whole minutes and seconds are copied apart, in one piece" {
  (first, second) = each(("48", "57"), ("48 49", "57 47"), ("48 49.2", "57 47.1"))
  expect miscopied(
    Angle { letter: "S", degrees: "37", parts: [first] },
    Angle { letter: "E", degrees: "144", parts: [second] },
    layouts[..4].map(layout => (layout, layout)),
    each(leads),
    each(links),
  ) == ""
}

test "degrees and minutes are copied apart in a half that's named by a word, or is by itself" {
  local = vocabulary_of("")
  (message, copied) = each(
    ("lat -37 48.816 long 144 57.786", "37 48.816144 57.786"),
    ("lat is 37 48 49 and long is 144 57 47", "37 48 49144 57 47"),
    ("latitude 37 48", "37 48"),
    ("lat 37 48.816", "37 48.816"),
  )
  expect copies(Reading.of(message, local, []), local) == [copied]
}

test "the groups of a grid aren't taken for degrees and minutes" {
  local = vocabulary_of("")
  message = each("grid 12 34 56 78", "E 12 34 N 56 78", "easting 12 34 northing 56 78")
  expect copies(Reading.of(message, local, []), local) == ["12345678"]
}

test "a position stays whole when its halves are named" {
  position = each(
    "37.8136 south, 144.9631 east",
    "lat -37.81 and long 144.96",
    "lat. -37.81 lng. 144.96",
    "long 144.96 lat -37.81",
    "easting 123 and northing 456",
    "E 345678 N 5812345",
    "37 48 49 S 144 57 47 E",
    "37 degrees 48 minutes south 144 degrees 57 minutes east",
    "345 678 mE 5 812 345 mN",
    "37.8136; 144.9631",
  )
  expect pieces_for("we are now at {position}") == "we are now at | {position}"
}

test "figures is said between degrees and minutes, with no pause" {
  expect said_for("S37 48.816 E144 57.786", kinglake)
    == "Sierra three seven figures four eight decimal eight one six "
      + "Echo one four four figures five seven decimal seven eight six"
  expect said_for("37 48.816 S 144 57.786 E", kinglake)
    == "figures three seven figures four eight decimal eight one six Sierra "
      + "one four four figures five seven decimal seven eight six Echo"
}
