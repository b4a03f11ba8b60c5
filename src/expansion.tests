import ./reading { Reading }
import ./samples {
  lines_for, repeated_for, said_for, vocabulary_of, warnings_for, with_short_forms,
}
import ./script { script_text }

// `more` has more lines for the list, which ends under [short forms].
fn expanded(message: Str, more: Str = "") -> Text {
  expand(message, vocabulary_of(with_short_forms + more)).expansion.text
}

expect said_for("Burnt 15ha", with_short_forms) == "Burnt figures one five hectares"
expect said_for("Bring 20L", with_short_forms) == "Bring figures two zero litres"
expect said_for("St Andrews Rd", with_short_forms) == "St Andrews Road"
expect said_for("Send the FCV", with_short_forms) == "Send the forward command vehicle"

expect repeated_for("rego 1AB-2SW", with_short_forms)
  == ["figures one Alpha Bravo two Sierra Whiskey"]

test "what only looks like a short form is read as it would be with none listed" {
  message = each(
    "Ask for Ha Nguyen",
    "Kinglake FCV",
    "[St Kilda]",
    "Melway 45 L12",
    "2PM",
    "21ST",
    "[COVID-19]",
  )
  plain = with_short_forms.cut_text("[short forms]").0
  expect said_for(message, with_short_forms) == said_for(message, plain)
  expect repeated_for(message, with_short_forms) == repeated_for(message, plain)
}

test "a short form is a whole word or straight after a number, in its own capitals" {
  expect expanded("(ha) 2.5ha, 2SW 2-3SW SW-facing")
    == "(hectares) 2.5 hectares, 2 south west 2-3 south west south west-facing"

  message = each("Shane has HA", "Tkr1", "5 a.m.", "the 3rd")
  expect expanded(message, "m = metres\nrd = road") == message
}

test "a short form with 's after it is still that short form" {
  expect said_for("Bell Rd's end", with_short_forms) == "Bell Road's end"
    and repeated_for("Bell Rd's end", with_short_forms) == ["Bell Road's"]
  expect expanded("the Tkr’s crew, Kinglake FCV's crew") == "the Tanker’s crew, Kinglake FCV's crew"
}

test "the longest short form wins" {
  expect expanded("40km/h, km/hr, km / h")
    == "40 kilometres per hour, kilometres/hr, kilometres / h"
  expect expanded("40K/H", "K/H = kilometres per hour") == "40 kilometres per hour"
}

expect expanded("SW Rd", "south = down\nRoad = Rd") == "south west Road"

test "a short form is left alone in a reference, a call sign, a code or square brackets" {
  message = each(
    "37.81 S, 144.96 E",
    "55H SW 123 456",
    "Kinglake FCV",
    "send St Kilda Tanker 2",
    "SW-2",
    "2SW3",
    "A-20L",
    "[20L of ha]",
  )
  expect expanded(message, "S = south\nE = east") == message
}

test "in a listed road, only the last word is put in full" {
  expect expanded("St Andrews Rd, St Kilda Rd") == "St Andrews Road, Street Kilda Road"
  expect expanded("St Ives S/R", "S/R = Service Road\n[roads]\nSt Ives S/R")
    == "St Ives Service Road"
}

test "a name keeps its own short forms, even if it takes another to make the name" {
  more = "Cl = Close\nMt = Mount\nSES = State Emergency Service\n"
    + "[roads]\nSt Ives Close\n[call signs]\nSES Tanker 1\nMount Taylor Tanker 3"
  expect expanded("15ha at St Ives Cl and Main St", more)
    == "15 hectares at St Ives Close and Main Street"
  expect expanded("SES Tkr 1, SES Tkr 7, call the SES", more)
    == "SES Tanker 1, SES Tanker 7, call the State Emergency Service"
  expect expanded("Mt. Taylor Tkr 3", more) == "Mt. Taylor Tanker 3"
}

test "a road that's listed with a short form is still that road when it's in full" {
  (short, full) = each(("Cl", "Close"), ("Cres", "Crest"), ("SW", "south west"), ("Wy", "Way"))
  list = "[roads]\nRidge {short}\nBridge {short}\n[short forms]\n{short} = {full}"
  for (typed, read) in [(short, full), (full, full), (short.lower_ascii(), short.lower_ascii())] {
    expect repeated_for("ridge {typed}", list) == ["ridge {read}"]
    expect warnings_for("ridge {typed}", list)
      == ["ridge {read} could be heard as Bridge {short} (road)"]
  }
}

test "a standard word in full doesn't warn of its own short form" {
  expect warnings_for(
    "Rgr",
    "[standard words]\nRgr\n[short forms]\nRgr = Roger\n[said as]\nRgr = roger",
  ) == []
}

test "a full stop goes with its short form inside a name, and stays anywhere else" {
  expect expanded(each("to Mt. Dandenong", "to Mt.Dandenong"), "Mt = Mount") == "to Mount Dandenong"
  expect expanded("to Main St. Over") == "to Main Street. Over"
}

test "a full form is never split by a pause or in the read-back" {
  speed = "figures one two zero kilometres per hour"
  expect said_for("Gusts of up to 120 km/h", with_short_forms).ends_with(speed)
  expect repeated_for("Gusts of up to 120 km/h", with_short_forms) == [speed]
  expect repeated_for("Send the FCV", with_short_forms) == []
  for count in 0..=6 {
    expect said_for("{"see ".repeat(count)}FCV go on ahead", with_short_forms)
      .contains("forward command vehicle")
  }
}

test "an offer for part of a full form is carried out straight after all of it" {
  list = "[standard words]\nAffirm\n[short forms]\nAC = afirm copy"
  expect lines_for("AC thanks", list, accepted: ["afirm"])
    == ["afirm copy", "I spell afirm: Alpha Foxtrot India Romeo Mike", "thanks"]
}

test "numbers don't run together, even in a full form" {
  list = "[short forms]\ndoz = twelve\noto = one to one"
  expect said_for("2doz", list) == "figures two | twelve"
  expect said_for("oto", list) == "one | to | one"
}

// Each is typed with a short form and in full. None of these full forms has a place for a pause.
const wordings = [
  ("Bell Rd", "Bell Road"),
  ("St Andrews Rd", "St Andrews Road"),
  ("Main St", "Main Street"),
  ("Kinglake Tkr 1", "Kinglake Tanker 1"),
  ("Tkr", "Tanker"),
  ("15ha", "15 hectares"),
  ("400L", "400 litres"),
  ("km", "kilometres"),
  ("2", "2"),
  ("to", "to"),
  ("go", "go"),
  (",", ","),
  ("grid 123 456", "grid 123 456"),
  ("1AB-2SW", "1AB-2SW"),
  ("Kinglake FCV", "Kinglake FCV"),
]

type Picks = List<u8> where it.size <= 8

test "a message is said, cut, warned about and repeated back as if it were typed in full" (
  picks: Picks,
) {
  chosen = picks.map(pick => wordings[pick % wordings.size])
  short = chosen.map(each => each.0).join(" and ")
  full = chosen.map(each => each.1).join(" and ")
  expect script_spelling_bell(short, with_short_forms)
    == script_spelling_bell(full, with_short_forms.cut_text("[short forms]").0)
}

fn script_spelling_bell(message: Str, list: Str) -> Text {
  local = vocabulary_of(list)
  script_text([Frozen.of(Reading.of(message, local, ["bell road"]))], local.brigade.alphabet)
}
