import ./samples { repeated_for }

test "each detail is repeated back once, with its sign and without the sentence's punctuation" {
  expect repeated_for(`Tanker 2, it is -2° ("Old Coach Road"), 5%. Tanker 2, go.`)
    == ["Tanker two", "figures minus two degrees", "Old Coach Road", "figures five percent"]
}

expect repeated_for("Tanker 1/Tanker 2") == ["Tanker one", "Tanker two"]

expect repeated_for("burnt on the 21st") == ["21st"]

expect repeated_for("at [the old [7 mile] peg]") == ["the old seven mile peg"]
