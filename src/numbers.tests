import ./tokens { as_typed, tokenize }

fn first_number(message: Str) -> Text {
  found = tokenize(message)
  as_typed(found[..number_end(found, 0)])
}

test "a number is taken whole" {
  number = each(
    "4,000",
    "2.5",
    "14:30",
    "3-4",
    "4 thousand",
    "twenty-five",
    "one two three",
    "two hundred and five",
  )
  expect first_number("{number} litres") == number
}

expect first_number("2 4000 litres") == "2"
expect first_number("1,2,3") == "1"
expect first_number("two twenty litre drums") == "two"
expect first_number("two four thousand litre tanks") == "two"
expect first_number("two 4") == "two" and first_number("4 two") == "4"
expect first_number("two hundred and rising") == "two hundred"

fn runs_together(message: Str) -> Bool {
  found = tokenize(message)
  could_run_together(found[0], found[1])
}

expect runs_together(each("2 4000", "two twenty", "1 to", "12 for", "for twenty"))
expect not runs_together(each("2 tankers", "Tanker 2", "to 14", "to for"))
