import ./samples { lines_for, reading_for, repeated_for }

expect lines_for("Tanker 2 4000 litres needed at grid 123 456.") == [
  "Tanker two",
  "figures four zero zero zero litres",
  "needed at",
  "grid one two tree four five six.",
]

expect lines_for("...").is_empty() and repeated_for("All is well.").is_empty()

expect reading_for("Tanker 2 4000 litres, 3 to go, 4, 5").separations() == ["2 / 4000", "3 / to"]
