import ./recognition { find_details }
import ./samples { wattle_flat }
import ./tokens { tokenize }

fn spoken(message: Str) -> Text {
  (found, local) = (tokenize(message), wattle_flat())
  to_text(say(found, find_details(found, local.words), 0, found.size), local.alphabet)
}

// This brigade says "tree" for 3.
expect spoken("Tanker 2, take 350 litres.") == "Tanker two, take figures tree five zero litres."
expect spoken("grid 007 450") == "grid zero zero seven four five zero"
expect spoken("Melway 45 K12") == "Melway four five Kilo one two"
expect spoken("I need a 4WD on the 21st") == "I need a figures four Whiskey Delta on the 21st"

test "a sign that changes a number's meaning is said" {
  expect spoken("2.5 km") == "figures two decimal five km"
  expect spoken(".5 km") == "figures decimal five km"
  expect spoken("it is -2°") == "it is figures minus two degrees"
  expect spoken("1 -2") == "figures one figures minus two"
  expect spoken("-1,-2") == "figures minus one, figures minus two"
  expect spoken("4-6 crew") == "figures four dash six crew"
  expect spoken("4 - 6") == "figures four dash figures six"
  expect spoken("1/2 full") == "figures one slash two full"
  expect spoken("<5% & falling") == "figures less than five percent and falling"
  expect spoken("1:250") == "figures one colon two five zero"
}

expect spoken("4,000 at 9:05") == "figures four zero zero zero at time nine zero five"
expect spoken(`go north-east (to the "hut") [now]`) == `go north east (to the "hut") now`
expect spoken("stop\x1b\x07 now") == "stop now"
expect spoken("40 km/h") == "figures four zero km per h"
expect spoken("MGA 55H CU 12 45") == "MGA five five Hotel Charlie Uniform one two four five"

test "where there can't be a pause, a word keeps the numbers apart" {
  expect spoken("grid 1245 5") == "grid one two four five figures five"
  expect spoken("map 6528 124 456") == "map six five two eight figures one two four four five six"
  expect spoken("Tanker 100 124 456")
    == "Tanker one zero zero figures one two four figures four five six"
  expect spoken("804 917 400")
    == "figures eight zero four figures nine one seven figures four zero zero"
}

test "nothing comes between the halves of a position" {
  position = each("124 456", "345678 5812345", "-37.81, 144.96", `37° 48' S, 144° 57' E`)
  expect spoken(position).count("figures") == 1
}

test "a minus or a decimal point is said when it's the number's own, and only then" {
  expect spoken("wait ...5 crew") == "wait figures five crew"
  expect spoken("- 5 crew") == "figures five crew"
  expect spoken("wait --5 crew") == "wait figures five crew"
  expect spoken("temp(-5)") == "temp( figures minus five)"
  expect spoken("go(.5 km)") == "go( figures decimal five km)"
  expect spoken(".5-.75 km") == "figures decimal five dash figures decimal seven five km"
}

// Each of these ends in a way that leaves no doubt about whose signs come next.
const before_a_number = [
  "", "go ", "go, ", "go. ", "go (", "go(", "go[", "go:", "go;", "go,", "go=", "go~", "go<", "go/",
  "go... ", "go ... ", "- ", "-- ", ". ", "go - ", "go.\n- ", "go \"", "7 ", "7, ", "7 - ", "7/",
]

test "a listener hears a number's own signs, whatever punctuation comes before it" {
  before = each(before_a_number)
  (minus, point) = (each("", "-", "\u{2212}"), each("", "."))
  said = spoken("{before}{minus}{point}5")
  expect said.count("minus") == Int(minus != "") and said.count("decimal") == point.size
}

test "punctuation isn't said as a sign, even if it touches a number" {
  said = spoken("{each("", "go", "go ", "7", "7 ")}{each("..", "...", "--", "---", "… ")}5")
  expect not said.contains("minus") and not said.contains("decimal")
}

test "a size or a duration isn't spelled as a directory's square" {
  expect spoken("a 4x4") == "a figures four x four"
  expect spoken("5x20L") == "figures five x two zero L"
  expect spoken("1h45") == "figures one h four five"
}

expect spoken("E 456 678 N 5 812 456").ends_with("eight one two four five six")

test "dash is said between the ends of a range with units" {
  expect spoken("Go 5km-10km") == "Go figures five km dash one zero km"
  expect spoken("Closed 10am-2pm") == "Closed figures one zero am dash two pm"
  expect spoken("10AM-2PM") == "figures one zero Alpha Mike two Papa Mike"
  expect spoken("20L-30L") == "figures two zero Lima tree zero Lima"
}
