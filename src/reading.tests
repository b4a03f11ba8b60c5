import ./samples {
  brigade_text, kinglake, lines_for, pieces_for, reading_for, repeated_for, said_for, warnings_for,
  wattle_flat,
}

expect lines_for("Tanker 2 4000 litres needed at grid 123 456.") == [
  "Tanker two",
  "figures four zero zero zero litres",
  "needed at",
  "grid one two tree four five six.",
]

test "each detail is repeated back once, with its sign and without the sentence's punctuation" {
  expect repeated_for(`Tanker 2, it is -2° ("Old Coach Road"), 5%. Tanker 2, go.`)
    == ["Tanker two", "figures minus two degrees", "Old Coach Road", "figures five percent"]
}

expect lines_for("...").is_empty() and repeated_for("All is well.").is_empty()

expect reading_for("Tanker 2 4000 litres, 3 to go, 4, 5").separations() == ["2 / 4000", "3 / to"]

test "a name is spelled once it has been said, and only if that was accepted" {
  expect lines_for("Bell Rd is cut") == ["Bell Rd is cut"]
  expect lines_for("Bell Rd is cut", accepted: ["bell road"])
    == ["Bell Rd", "I spell Bell: Bravo Echo Lima Lima", "is cut"]
}

test "it's spelled with the brigade's own alphabet" {
  list = "[roads]\nBell Road\nDell Road\n[alphabet]\nB = Baker\nL = Love"
  expect lines_for("Bell Road", list, accepted: ["bell road"])
    == ["Bell Road", "I spell Bell: Baker Echo Love Love"]
}

expect lines_for("Pumper 5, go", accepted: ["pumper 5"])
  == ["Pumper five,", "I say again: Pumper five", "go"]

test "numbers that a pause keeps apart are never said again as one" {
  expect not reading_for("Tanker 1 2 hurt").risks[0].is_open()
  expect lines_for("Tanker 1 2 hurt", accepted: ["tanker 1 2"])
    == ["Tanker one", "figures two hurt"]
}

expect repeated_for("Tanker 1/Tanker 2") == ["Tanker one", "Tanker two"]

test "a code is repeated back with its letters" {
  expect repeated_for(each("rego ABC123", "rego ABC-123")) == ["Alpha Bravo Charlie one two tree"]
  expect repeated_for("rego ABC 123") == ["ABC figures one two tree"]
  expect repeated_for("rego 1AB2CD") == ["figures one Alpha Bravo two Charlie Delta"]
  expect repeated_for("take the B2") == ["Bravo two"]
  expect repeated_for("GO TO 5") == ["figures five"]
  expect repeated_for("5 KM 3 crew") == ["figures five KM", "figures tree crew"]
}

expect repeated_for("burnt on the 21st") == ["21st"]
expect repeated_for("at [the old [7 mile] peg]") == ["the old seven mile peg"]

test "a number is kept apart from a word that the brigade says for a digit" {
  expect said_for("Tanker 1 tree down") == "Tanker one | tree down"
  expect said_for("1 tree") == "figures one | tree"
  expect said_for("a tree two km up") == "a tree | two km up"
  expect said_for("4-to-6 crew") == "figures four | to figures six crew"
}

test "something is said between numbers that only a sign keeps apart" {
  expect said_for("two-three crew") == "two dash three crew"
  expect said_for("twenty-thirty") == "twenty dash thirty"
  expect said_for("two (three) crew") == "two | (three) crew"
  expect said_for(`37°48'19"`) == "figures tree seven degrees four eight minutes one nine seconds"
  expect said_for("12'6") == "figures one two apostrophe six"
  expect said_for("112,114,116") == "figures one one two comma one one four comma one one six"
  expect said_for("Tanker 1,200") == "Tanker one comma two zero zero"
  expect said_for("grid 124 456,400") == "grid one two four four five six comma four zero zero"
  expect said_for("tanker 14:15") == "tanker time one four one five"
}

expect said_for("one hundred and two three crew") == "one hundred and two | three crew"

test "a position stays whole when its halves are named" {
  position = each(
    "37.8136 south, 144.9631 east",
    "lat -37.81 and long 144.96",
    "lat. -37.81 lng. 144.96",
    "long 144.96 lat -37.81",
    "easting 123 and northing 456",
    "E 345678 N 5812345",
    "37 48 49 S 144 57 47 E",
    "37 degrees 48 minutes south 144 degrees 57 minutes east",
    "345 678 mE 5 812 345 mN",
    "37.8136; 144.9631",
  )
  expect pieces_for("we are now at {position}") == "we are now at | {position}"
}

test "a reference stays whole when it's typed as it's said" {
  reference = each(
    "grid one oh three four oh six",
    "grid one two tree four five six",
    "grid one twenty three four fifty six",
    "grid double one three four five six",
    "Melway 45 Kilo 12",
    "grid coordinates 123, 456",
    "grid position 12 34 56",
    "55H BE 123 456",
    "55h cu 123 456",
  )
  expect pieces_for("we are now at {reference}").ends_with(reference)
}

const aircraft = "[call signs]\nHelitak 331\nStrike Team 0812\n"

test "a call sign stays whole when its number is typed as it's said" {
  call_sign = each(
    "Helitak three thirty one",
    "Helitak 3 3 1",
    "Helitak tree tree one",
    "Strike Team 08 12",
    "Tanker one oh five",
  )
  expect pieces_for("we will now send {call_sign}", brigade_text + aircraft).ends_with(call_sign)
}

test "so does one with another letter or brigade, or with no number" {
  call_sign = each("Car 2 Bravo", "Dixons Creek Tanker 1", "wattle flat tanker")
  expect pieces_for("we will now send {call_sign} home today").contains(call_sign)
  expect repeated_for("send {call_sign}").size == 1
}

test "a name with 's after it is still that name" {
  expect warnings_for("use Firecom's channel") == []
  expect warnings_for("at Mill Lane's end") == ["Mill Lane's could be heard as Mills Lane (road)"]
  expect pieces_for("go and get wattle flat control's own map now")
    .contains("wattle flat control's")
}

test "putting 's after any listed name changes no pause, detail or warning" {
  local = Vocabulary.of(wattle_flat())
  for word in local.brigade.words {
    if word.kind is :standard_word or word.tokens.last()?.is_digits() == true { continue }
    for name in [word.name, word.name.lower_ascii(), word.name.replace(" Road", " Rd")] {
      for count in 1..=6 {
        lead = "see ".repeat(count)
        plain = Reading.of("{lead}{name} own map now", local, [])
        for ending in ["'s", "’s", "'S"] {
          owning = Reading.of("{lead}{name}{ending} own map now", local, [])
          expect (name, owning.details, owning.risks) == (name, plain.details, plain.risks)
          expect owning.pieces.map(piece => piece.span) == plain.pieces.map(piece => piece.span)
        }
      }
    }
  }
}

test "but a name that's listed with its s stays a different name" {
  expect warnings_for("call Wood's", "[call signs]\nWood\nWoods")
    == ["Wood's could be heard as Wood (call sign)"]
  expect warnings_for("go to Bell's Road") != warnings_for("go to Bell Road")
}

test "a name that isn't listed is repeated back from its start to its end" {
  expect repeated_for("go to Sector B") == ["Sector B"]
  expect repeated_for("go to Main St. Over") == ["Main St"]
  expect said_for("go to Main St. Over") == "go to Main St. | Over"
}

test "a name is all that's repeated back, however it ends and whatever follows" {
  lettered = "ABCDEFGHJKLMNOPQRSTUVWXYZ".char_list().map(letter => "Sector {letter}")
  for name in lettered
      + ["North Gate B", "Main St", "Park Dr", "Park Rd Nth", "Mt. Dandenong", "St. Kilda Rd"] {
    for before in ["", "go to ", "Wait. ", "we will now send to "] {
      for after in ["", " is safe", ". Over", ". Stay there", ", I say", ". A tree is down"] {
        expect repeated_for("{before}{name}{after}") == [name]
      }
    }
  }
}

expect repeated_for("tell Jo I am here") == ["Jo"]

test "listed roads that are one consonant apart warn of each other" {
  (first, second) = each(("Back Creek", "Black Creek"), ("Ridge", "Bridge"), ("Hill", "Mill"))
  for (typed, other) in [(first, second), (second, first)] {
    expect warnings_for("{typed} Rd", kinglake)
      == ["{typed} Rd could be heard as {other} Road (road)"]
  }
}

test "the offer is to spell the word that differs" {
  expect lines_for("Back Creek Rd", kinglake, accepted: ["back creek road"])
    == ["Back Creek Rd", "I spell Back: Bravo Alpha Charlie Kilo"]
}

expect warnings_for(each("Ninks Road", "go back to the black ute on the hill"), kinglake) == []

test "these references are one piece, and one item to repeat back" {
  (lead, reference) = each(
    ("Fire is at", "144.8631, -37.8136"),
    ("Fire is at", "144.8631 -37.8136"),
    ("Fire is at a", "grid of 123, 456"),
    ("Our", "lat is -37.5321 and long is 145.3402"),
    ("Our", "latitude is -37.5321 and longitude is 145.3402"),
  )
  expect pieces_for("{lead} {reference}", kinglake).ends_with(reference)
  expect repeated_for("{lead} {reference}", kinglake).size == 1
}

test "figures is said between degrees and minutes, with no pause" {
  expect said_for("S37 48.816 E144 57.786", kinglake)
    == "Sierra three seven figures four eight decimal eight one six "
      + "Echo one four four figures five seven decimal seven eight six"
  expect said_for("37 48.816 S 144 57.786 E", kinglake)
    == "figures three seven figures four eight decimal eight one six Sierra "
      + "one four four figures five seven decimal seven eight six Echo"
}

expect warnings_for("Bell Road", kinglake) == ["Bell Road could be heard as Dell Road (road)"]

expect warnings_for("Sørensen Road", kinglake)
  == ["Sørensen Road could be heard as Sorenson Road (road)"]

expect repeated_for("ETA 14:30 over") == ["ETA time one four tree zero"]
