// Puts references, call signs and other numbers side by side, with figures that are drawn at
// random.
import random
import ./brigade { Brigade }
import ./reading { Reading }
import ./samples { wattle_flat }
import ./tokens { tokenize }
import ./vocabulary { Vocabulary }

// Each # stands for a digit.
table Form         | pattern: Str                    | is_unbreakable: Bool {
  grid             | "grid ######"                   | true
  halved_grid      | "GR ### ###"                    | true
  long_grid        | "grid #### ####"                | true
  short_grid       | "grid ####"                     | true
  sheet_and_grid   | "map #### GR ######"            | true
  sheet_and_halves | "map #### ### ###"              | true
  bare_grid        | "### ###"                       | true
  long_bare_grid   | "#### ####"                     | true
  directory        | "Melway ## K1#"                 | true
  zone             | "55H 0###### 5######"           | true
  metres           | "3##### 5######"                | true
  degrees          | "-3#.####, 14#.####"            | true
  unsigned_degrees | "3#.## 14#.##"                  | true
  compass_degrees  | "3#.#° S, 14#.#° E"             | true
  minutes          | `3#° 1#' 2#" S, 14#° 3#' 4#" E` | true
  named_degrees    | "lat -3#.### long 14#.###"      | true
  call_sign        | "Pumper 5"                      | true
  worded_call_sign | "Pumper five"                   | true
  other_call_sign  | "Tanker ###"                    | true
  bracketed        | "[post ###]"                    | true
  bracketed_count  | "[### mile peg]"                | true
  digit            | "#"                             | false
  count            | "## crew"                       | false
  hundreds         | "### sheep"                     | false
  thousands        | "#,###"                         | false
  large            | "#####"                         | false
  decimal          | "##.# km"                       | false
  large_decimal    | "1##.# ha"                      | false
  temperature      | "3#.#°"                         | false
  early            | "#:1#"                          | false
  late             | "1#:3#"                         | false
  worded_count     | "two crew"                      | false
  long_grass       | "long grass"                    | false
}

data Written { form: Form, text: Text }

fn write(forms: [Form], edit rng: random.Rng) -> List<Written> {
  var parts = List<Written>()
  for form in forms {
    // "Grid 1234" and "5678" would just be a long grid reference, so a writer has to punctuate.
    if edit parts.last() is some(last) and last.form is :short_grid and form is :long_bare_grid {
      last.text.push('.')
    }

    var text = ""
    for char in form.pattern.chars {
      text.add(if char == '#' { "{rng.below(10)}" } else { "{char}" })
    }

    parts.push(Written { form, text })
  }

  parts
}

fn expect_clear(parts: [Written], local: Vocabulary) {
  message = parts.map(part => part.text).join(" ")
  reading = Reading.of(message, local, [])
  var split = List<Text>(), start = 0
  for part in parts {
    end = start + tokenize(part.text).size
    if part.form.is_unbreakable and reading.pieces.any(piece => start < piece.span.end < end) {
      split.push("{part.text} in {message}")
    }

    start = end
  }

  expect split == []
}

fn call_signs() -> Vocabulary {
  Vocabulary.of(Brigade { words: wattle_flat().words.filter(word => word.kind is :call_sign) })
}

test "any two forms can be told apart, and neither is split" {
  var rng = random.new(1)
  local = call_signs()
  for first in Form.all {
    for second in Form.all { expect_clear(write([first, second], edit rng), local) }
  }
}

type Forms = List<Form> where it.size <= 6

test "so can any run of forms, whatever their figures" (forms: Forms, seed: u64) {
  var rng = random.new(seed)
  expect_clear(write(forms, edit rng), call_signs())
}
