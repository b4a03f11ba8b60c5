import ./samples { pieces_for, repeated_for, said_for }

test "a name that isn't listed is repeated back from its start to its end" {
  expect repeated_for("go to Sector B") == ["Sector B"]
  expect repeated_for("go to Main St. Over") == ["Main St"]
  expect said_for("go to Main St. Over") == "go to Main St. | Over"
}

test "a name is all that's repeated back, however it ends and whatever follows" {
  lettered = "ABCDEFGHJKLMNOPQRSTUVWXYZ".char_list().map(letter => "Sector {letter}")
  for name in lettered
      + ["North Gate B", "Main St", "Park Dr", "Park Rd Nth", "Mt. Dandenong", "St. Kilda Rd"] {
    for before in ["", "go to ", "Wait. ", "we will now send to "] {
      for after in ["", " is safe", ". Over", ". Stay there", ", I say", ". A tree is down"] {
        expect repeated_for("{before}{name}{after}") == [name]
      }
    }
  }
}

expect repeated_for("tell Jo I am here") == ["Jo"]

test "a bar doesn't part a name from the call sign that its label starts" {
  expect pieces_for("go to Sector | B2X", "[call signs]\nB 2") == "go to Sector B2X"
  expect pieces_for("go to Sector | B2X", "") == "go to Sector | B2X"
}
