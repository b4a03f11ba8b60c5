import ./samples { repeated_for, said_for }

test "a line break doesn't cut a reference or a call sign" {
  message = "Crew is trapped at grid 123\n456 and Tanker\n7 is close"
  expect said_for(message)
    .ends_with("| grid one two tree four five six | and Tanker seven is close")
  expect repeated_for(message) == ["grid one two tree four five six", "Tanker seven"]
  expect said_for("-37.8136\n144.9631") == said_for("-37.8136 144.9631")
  expect repeated_for("-37.8136\n144.9631") == [said_for("-37.8136\n144.9631")]
}

expect said_for("Go now\nStay there") == "Go now | Stay there"
