// Writes ranges with every kind of unit, on one end or both.
import ./reading { Reading }
import ./samples { brigade_text, said_for, vocabulary_of }
import ./tokens { tokenize }

const list = """
  {brigade_text}
  [short forms]
  L = litres
  km/h = kilometres per hour
  kn = knots of wind
  """

// Each * stands for a number.
const ends = [
  ("*km", "*km"),
  ("* km", "* km"),
  ("*", "*km"),
  ("*km", "*"),
  ("*m", "* km"),
  ("*g", "*kg"),
  ("*t", "*t"),
  ("*l", "*l"),
  ("* L", "* L"),
  ("*L", "* L"),
  ("*L", "*l"),
  ("*.5L", "*.5L"),
  ("*am", "*pm"),
  ("*AM", "*pm"),
  ("* AM", "* PM"),
  ("*:30AM", "*:15PM"),
  ("*a.m.", "*p.m."),
  ("*hrs", "*hrs"),
  ("*km/h", "*km/h"),
  ("* m/s", "* m/s"),
  ("*kn", "*kn"),
  ("*%", "*%"),
  ("*°", "*°"),
  ("*°C", "*°C"),
  ("* crew", "* crew"),
  ("* Jan", "* Feb"),
  ("*am Mon", "*pm Tue"),
  ("*", "*th"),
  ("*th", "*th"),
  ("*½", "*"),
]

type Number = Int where 1 <= it <= 999

// Returns the ranges that don't have "dash" said once, between the figures of their two ends.
fn run_together(low: Number, high: Number) -> List<Text> {
  local = vocabulary_of(list)
  var wrong = List<Text>()
  for (first, second) in ends {
    for dash in ["-", "–", " - "] {
      (start, end) = (first.replace("*", "{low}"), second.replace("*", "{high}"))

      // A dash with spaces may be just punctuation, unless the ends are alike.
      if dash == " - " and first != second { continue }
      said = Reading.of("about {start}{dash}{end}", local, []).lines(local.brigade.alphabet)
      if said.join(" ").split_text(" dash ").map(digits_in) != [start, end].map(digits_in) {
        wrong.push("{start}{dash}{end}")
      }
    }
  }

  wrong
}

fn digits_in(text: Str) -> Text {
  tokenize(text.replace("tree", "3"))
    .map(word => if word.figure_count() > 0 { word.key } else { word.text })
    .join("")
    .char_list()
    .filter(char => char.is_digit())
    .map(char => "{char}")
    .join("")
}

test "the two ends of a range never run together" (low: Number, high: Number) {
  expect run_together(low, high) == []
}

test "the ends of a range don't run together when the first could be a zone" {
  expect run_together(50, 100) == []
}

expect said_for("five km-ten km") == "five km dash ten km"

test "a hyphen that's in a name, a code or a list isn't a range's" {
  message = each(
    "Tanker-1 Tanker-2 Tanker-3",
    "Tanker 1 Tanker-2 km",
    "row-1 row-2 row-3",
    "send 2 type-3 tankers",
    "rego 1AB-2SW",
    "rego 1ST-2RD",
    "50L-100L",
    "grid 123E-456N",
    "ETA 5 minutes - 3 crew",
    "bring 20L of foam - 5 km to go",
    "- 5 km\n- 10 km",
    "Done 5 km. - 10 km to go",
  )
  expect not said_for(message, list).contains("dash")
}
