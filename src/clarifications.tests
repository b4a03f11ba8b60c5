import ./samples { lines_for, reading_for }

test "a name is spelled once it has been said, and only if that was accepted" {
  expect lines_for("Bell Rd is cut") == ["Bell Rd is cut"]
  expect lines_for("Bell Rd is cut", accepted: ["bell road"])
    == ["Bell Rd", "I spell Bell: Bravo Echo Lima Lima", "is cut"]
}

test "a risky name is spelled with the brigade's own alphabet" {
  list = "[roads]\nBell Road\nDell Road\n[alphabet]\nB = Baker\nL = Love"
  expect lines_for("Bell Road", list, accepted: ["bell road"])
    == ["Bell Road", "I spell Bell: Baker Echo Love Love"]
}

expect lines_for("Pumper 5, go", accepted: ["pumper 5"])
  == ["Pumper five,", "I say again: Pumper five", "go"]

test "numbers that a pause keeps apart are never said again as one" {
  expect not reading_for("Tanker 1 2 hurt").risks[0].is_open()
  expect lines_for("Tanker 1 2 hurt", accepted: ["tanker 1 2"])
    == ["Tanker one", "figures two hurt"]
}
