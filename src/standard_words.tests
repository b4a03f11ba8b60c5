// Puts the brigade's standard words right beside a detail, with no punctuation to part them.
import ./samples { brigade_text, repeated_for, said_for }

const openings = ["Mayday", "MAYDAY", "Red Flag", "Red flag", "Roger", "Say Again", "Fire", "Wilco"]

const call_signs = [
  "Tanker 1",
  "Tanker No. 7",
  "Car 2 Bravo",
  "Firecom",
  "Wattle Flat Tanker 1",
  "Kangaroo Flat Tanker 1",
  "Red Hill Tanker 1",
  "Yea Tanker 1",
]

type Picks = List<(u8, Bool)> where 1 <= it.size <= 5

test "a call sign is the same after any run of standard words, and a bar parts them" (
  picks: Picks,
) {
  opening = picks
    .map(((pick, has_comma)) => {
      "{if has_comma { "," } else { "" }} {openings[pick % openings.size]}"
    })
    .join("")
  lead = each("", "Wait. ") + opening.trim_prefix(",").trim()
  for call_sign in call_signs {
    [item] = repeated_for("send {call_sign}") else panic("{call_sign} isn't one item")
    expect repeated_for("{lead} {call_sign} is trapped") == [item]
    expect said_for("{lead} | {call_sign}").ends_with(" | {item}")
  }
}

test "standard words are part of a call sign that's listed with them, or of a name that leads none" {
  list = "{brigade_text}\n[call signs]\nRed Flag Tanker 4"
  expect repeated_for("Mayday Red Flag Tanker 4", list) == ["Red Flag Tanker four"]
  expect repeated_for("Roger Smith is safe") == ["Roger Smith"]
}

test "an over that ends the message changes nothing that's repeated back" {
  message =
    each("ETA 14:30", "we have 3", "crew of twenty five", "it is 2.5", "on the 21st", "5 km")
  expect repeated_for("{message} {each("over", "Over", "OVER")}{each("", ".", "\n")}")
    == repeated_for(message)
}

expect repeated_for("we are 3 over the limit") == ["figures tree over"]

expect repeated_for("ETA 14:30 over") == ["ETA time one four tree zero"]
