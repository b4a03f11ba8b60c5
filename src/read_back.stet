// Chooses what the listener is asked to repeat back.
import ./details { Detail, cuts_detail, is_in_detail }
import ./english
import ./pauses { Span, is_inside_full_form }
import ./reference_words { is_grid_letters }
import ./speech { Said, copied, say_alone, typed }
import ./tokens { Token }

pub data Repeat { span: Span, said: List<Said> }

// Whether it says its own tokens, and isn't cut out of a detail, a full form or anything
// that's written as one, such as abc123.
pub spec fn is_whole(repeat: Repeat, tokens: [Token], details: [Detail]) -> Bool {
  (start, end) = (repeat.span.start, repeat.span.end)
  start < end <= tokens.size
    and copied(repeat.said) == typed(tokens[start..end])
    and (start == 0 or tokens[start].before != "")
    and (end == tokens.size or tokens[end].before != "")
    and not is_inside_full_form(tokens, start)
    and not is_inside_full_form(tokens, end)
    and every detail in details {
      (start == 0 or not detail.is_split_at(start))
        and (end == tokens.size or not detail.is_split_at(end))
    }
}

pub spec fn is_repeated(at: Int, repeats: [Repeat]) -> Bool {
  any repeat in repeats { repeat.span.start <= at < repeat.span.end }
}

pub spec fn are_in_order(repeats: [Repeat]) -> Bool {
  every at in 1..repeats.size { repeats[at - 1].span.end <= repeats[at].span.start }
}

// Details that overlap are repeated as one. `marked` has the positions of more words to repeat.
pub fn find_repeats(tokens: [Token], details: [Detail], marked: [Size]) -> List<Repeat> {
  claim every repeat in result { is_whole(repeat, tokens, details) }
  claim are_in_order(result)
  claim every at in 0..tokens.size {
    if is_in_detail(details, at) or marked.has(at) { is_repeated(at, result) }
  }

  var repeats = List<Repeat>(), start = 0
  while start < tokens.size {
    invariant start == 0 or start == tokens.size or not goes_on(tokens, details, marked, start)

    var end = start + 1
    while end < tokens.size and goes_on(tokens, details, marked, end) { end += 1 }
    if any at in start..end { is_in_detail(details, at) or marked.has(at) } {
      repeats.push(Repeat {
        span: Span { start, end },
        said: say_alone(tokens, details, start, end),
      })
    }

    start = end
  }

  repeats
}

// Whether the token at `at` can't be repeated without the one before it.
fn goes_on(tokens: [Token], details: [Detail], marked: [Size], at: Size) -> Bool {
  require 0 < at < tokens.size

  (previous, token) = (tokens[at - 1], tokens[at])
  if token.before.is_empty() or cuts_detail(details, at) { return true }
  if is_inside_full_form(tokens, at) { return true }

  // SMITH-JONES is one name, though it isn't recognized in capitals.
  is_hyphenated = token.before == "-" and not previous.is_numeric() and not token.is_numeric()
  if is_hyphenated and (marked.has(at - 1) or marked.has(at)) { return true }

  // A number plate may be typed as "ABC 123", which isn't a code.
  token.before == " "
    and token.is_digits()
    and previous.is_capitals()
    and is_grid_letters(previous)
    and not english.is_small_word(previous.key)
    and not is_in_detail(details, at - 1)
}
