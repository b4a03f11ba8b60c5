// Puts references, call signs and other numbers side by side, with figures that are drawn at
// random.
import random
import ./brigade { Brigade }
import ./reading { Reading }
import ./samples { wattle_flat }
import ./tokens { tokenize }
import ./vocabulary { Vocabulary }

// Each # stands for a digit.
table Form         | pattern: Str                         | is_unbreakable: Bool {
  grid             | "grid ######"                        | true
  halved_grid      | "GR ### ###"                         | true
  long_grid        | "grid #### ####"                     | true
  short_grid       | "grid ####"                          | true
  sheet_and_grid   | "map #### GR ######"                 | true
  sheet_and_halves | "map #### ### ###"                   | true
  bare_grid        | "### ###"                            | true
  long_bare_grid   | "#### ####"                          | true
  directory        | "Melway ## K1#"                      | true
  zone             | "55H 0###### 5######"                | true
  metres           | "3##### 5######"                     | true
  degrees          | "-3#.####, 14#.####"                 | true
  reversed_degrees | "14#.####, -3#.####"                 | true
  worded_degrees   | "lat is -3#.### and long is 14#.###" | true
  worded_grid      | "grid of ###, ###"                   | true
  aircraft         | "S3# 4#.### E14# 5#.###"             | true
  aircraft_after   | "3# 4#.### S 14# 5#.### E"           | true
  unsigned_degrees | "3#.## 14#.##"                       | true
  compass_degrees  | "3#.#° S, 14#.#° E"                  | true
  minutes          | `3#° 1#' 2#" S, 14#° 3#' 4#" E`      | true
  named_degrees    | "lat -3#.### long 14#.###"           | true
  call_sign        | "Pumper 5"                           | true
  worded_call_sign | "Pumper five"                        | true
  other_call_sign  | "Tanker ###"                         | true
  bracketed        | "[post ###]"                         | true
  bracketed_count  | "[### mile peg]"                     | true
  digit            | "#"                                  | false
  count            | "## crew"                            | false
  hundreds         | "### sheep"                          | false
  thousands        | "#,###"                              | false
  large            | "#####"                              | false
  decimal          | "##.# km"                            | false
  large_decimal    | "1##.# ha"                           | false
  temperature      | "3#.#°"                              | false
  early            | "#:1#"                               | false
  late             | "1#:3#"                              | false
  worded_count     | "two crew"                           | false
  long_grass       | "long grass"                         | false
}

data Written { form: Form, text: Text }

// "12345 67890", "grid 1234 5678" and "grid 1234 5 6" are references in their own right. A writer
// who means separate numbers has to put a full stop between them.
fn ends_in_one_reference(forms: [Form]) -> Bool {
  match forms {
    [.., :large, :large] | [.., :short_grid, :long_bare_grid] => true
    [.., :short_grid, :digit, :digit | :worded_count] => true
    else => false
  }
}

fn write(forms: [Form], edit rng: random.Rng) -> List<Written> {
  var parts = List<Written>()
  for at, form in forms {
    if edit parts.last() is some(last) and ends_in_one_reference(forms[..=at]) {
      last.text.push('.')
    }

    var text = ""
    for char in form.pattern.chars {
      text.add(if char == '#' { "{rng.below(10)}" } else { "{char}" })
    }

    parts.push(Written { form, text })
  }

  parts
}

fn expect_clear(parts: [Written], local: Vocabulary) {
  message = parts.map(part => part.text).join(" ")
  reading = Reading.of(message, local, [])
  var split = List<Text>(), start = 0
  for part in parts {
    end = start + tokenize(part.text).size
    if part.form.is_unbreakable and reading.pieces.any(piece => start < piece.span.end < end) {
      split.push("{part.text} in {message}")
    }

    start = end
  }

  expect split == []

  // Each digit is one word in the script, so a listener can count up to where a part ends.
  var joined = List<Text>(), digit_count = 0
  run_on = digits_said_in_a_row(reading.lines(local.brigade.alphabet))
  for at, part in parts {
    if at > 0 and run_on.has(digit_count) { joined.push("{part.text} in {message}") }
    digit_count += tokenize(part.text).sum(token => token.figure_count())
  }

  expect joined == []
}

// Returns the position of each digit that follows another with no pause or word between them.
fn digits_said_in_a_row(lines: [Text]) -> List<Int> {
  var positions = List<Int>(), digit_count = 0
  for line in lines {
    var is_after_digit = false
    for word in tokenize(line) {
      is_digit = word.figure_count() > 0
      if is_digit and is_after_digit { positions.push(digit_count) }
      if is_digit { digit_count += 1 }
      is_after_digit = is_digit
    }
  }

  positions
}

fn call_signs() -> Vocabulary {
  Vocabulary.of(Brigade { words: wattle_flat().words.filter(word => word.kind is :call_sign) })
}

test "any two references or numbers can be told apart, and neither is split" {
  var rng = random.new(1)
  local = call_signs()
  for first in Form.all {
    for second in Form.all { expect_clear(write([first, second], edit rng), local) }
  }
}

type Forms = List<Form> where it.size <= 6

test "any run of references and numbers can be told apart, whatever their figures" (
  forms: Forms,
  seed: u64,
) {
  var rng = random.new(seed)
  expect_clear(write(forms, edit rng), call_signs())
}
