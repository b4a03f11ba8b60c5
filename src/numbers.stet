// Says where one number stops and the next begins.
import unicode
import ./english
import ./tokens { Token, is_glued, starts_clause }

// Whether a time such as 14:30 starts here.
pub fn is_time(tokens: [Token], at: Size) -> Bool {
  [hours, minutes, ..] = tokens[at..] else return false
  minutes.before == ":"
    and hours.text.size <= 2
    and hours.text.to_int() is some(0..=24)
    and minutes.text.size == 2
    and minutes.text.to_int() is some(0..=59)
}

// Whether the way that it's typed shows that one number ends and another starts at `at`. There's a
// square bracket between them, or one is a time. No guess at a detail may go across that.
pub fn is_break(tokens: [Token], at: Size) -> Bool {
  require 0 < at < tokens.size

  token = tokens[at]
  (token.before.has('[')
      or token.before.has(']')
      or token.is_digits() and (is_time(tokens, at) or at >= 2 and is_time(tokens, at - 2)))
    and tokens[at - 1].is_number()
    and token.is_number()
    and not is_glued(tokens, at)
}

pub spec fn are_unbroken(tokens: [Token], start: Int, end: Int) -> Bool {
  every at in 1..tokens.size {
    if start < at < end { not is_break(tokens, at) }
  }
}

// Returns the position after the number that starts at `start`, such as "4,000", "2.5" or "twenty
// five".
pub fn number_end(tokens: [Token], start: Size) -> Size {
  require start < tokens.size
  claim start < result <= tokens.size
  claim every at in start + 1..result { continues_number(tokens, at) }
  claim result == tokens.size or not continues_number(tokens, result)
  claim are_unbroken(tokens, start, result)

  var end = start + 1
  while end < tokens.size and continues_number(tokens, end) { end += 1 }
  end
}

fn continues_number(tokens: [Token], at: Size) -> Bool {
  previous = tokens[at - 1]
  token = tokens[at]
  if starts_clause(tokens, at) or is_break(tokens, at) { return false }
  if token.is_digits() { return previous.is_digits() and is_glued(tokens, at) }
  if is_scale(token) { return true }
  if previous.is_digits() or not is_plain_gap(token.before) { return false }

  next = tokens.get(at + 1)
  if is_oh_between_digits(tokens, at) or is_oh_between_digits(tokens, at - 1) { return true }
  if token.key == "and" {
    return is_scale(previous) and next is some(more) and more.is_number() and not more.is_digits()
  }

  // "Two hundred three hundred" is two numbers.
  if is_scale(previous) and next?.key == previous.key { return false }
  if is_scale(previous) or previous.key == "and" { return token.is_number() }
  if token.figure_count() == 0 { return false }
  if is_tens(previous) { return true }

  if is_finished(tokens, at - 1) { return false }

  // "One two three" is one number, but "two four thousand" is two.
  previous.figure_count() > 0 and not (next is some(word) and is_scale(word))
}

// Whether a minus touches the token at `at`, and isn't just a hyphen after a word.
pub fn has_minus(tokens: [Token], at: Size) -> Bool {
  require at < tokens.size

  tokens[at].before.chars.last() is some(sign)
    and is_minus(sign)
    and (at == 0 or not is_glued(tokens, at))
}

pub fn is_minus(sign: Char) -> Bool { sign is '-' | '−' | '–' }

// As in "five two", which could as well be two numbers.
pub fn is_digit_by_digit(number: [Token]) -> Bool {
  number.all(token => not token.is_digits() and token.figure_count() > 0)
}

// As in "one oh five".
fn is_oh_between_digits(tokens: [Token], at: Size) -> Bool {
  if at == 0 or tokens[at].key != "oh" { return false }
  [previous, _, next, ..] = tokens[at - 1..] else return false
  [previous, next].all(word => word.figure_count() == 1 and not word.is_digits())
    and is_plain_gap(tokens[at].before)
    and is_plain_gap(next.before)
}

// Whether it's all that comes between the words of one number.
pub fn is_plain_gap(signs: Str) -> Bool { signs == "-" or unicode.trim(signs).is_empty() }

// "Twenty five" and "a hundred and five" have no room for a digit after the one at `at`.
fn is_finished(tokens: [Token], at: Size) -> Bool {
  if at == 0 or starts_clause(tokens, at) { return false }
  previous = tokens[at - 1]
  is_tens(previous)
    or is_scale(previous)
    or previous.key == "and" and at >= 2 and is_scale(tokens[at - 2])
}

// Whether the hyphen before the token at `at` just joins the words of one number, as it does in
// "twenty-five" and doesn't in "two-three".
pub fn is_compound(tokens: [Token], at: Size) -> Bool {
  require 0 < at < tokens.size

  tokens[at].before == "-"
    and continues_number(tokens, at)
    and (tokens[at - 1].figure_count() == 0 or tokens[at].figure_count() == 0)
}

// Returns the figures that the token at `at` could be said for, or none at all if it's just a word.
// "Twenty" is 20, but it's 2 in "twenty five".
pub fn figures_said(tokens: [Token], at: Size) -> Text {
  require at < tokens.size

  token = tokens[at]
  if token.figure_count() > 0 { return token.key }
  if token.digit is some(digit) { return "{digit}" }
  if token.key == "oh" { return "0" }

  has_digit_next =
    tokens.get(at + 1) is some(next) and next.figure_count() == 1 and not next.is_digits()
  if token.key == "double" and has_digit_next { return tokens[at + 1].key }
  number = english.number_named(token.key) else return ""
  if has_digit_next and continues_number(tokens, at + 1) { "{number / 10}" } else { "{number}" }
}

// Returns "331" for "3 3 1", "three thirty one" or "three hundred and thirty one", but not "3.31".
pub fn figures_in(tokens: [Token], start: Size, end: Size) -> Text {
  var figures = ""
  for at in start..end {
    token = tokens[at]
    if at > start and token.is_digits() { figures.add(token.before.trim().trim_prefix(",")) }
    said = figures_said(tokens, at)
    if token.key != "and" {
      figures.add(if said.is_empty() { token.key } else { said })
    }
  }

  (hundreds, rest) = figures.cut_text("hundred")
  if rest is some(tens) { hundreds + tens.pad_start(2, '0') } else { hundreds }
}

fn is_tens(token: Token) -> Bool { english.number_rank(token.key) is some(:tens) }

fn is_scale(token: Token) -> Bool { english.number_rank(token.key) is some(:scale) }

// Whether a listener could copy these neighbours as one number. Digits after a word such as "to"
// are safe, since the reader says "figures" before them.
pub fn could_run_together(first: Token, second: Token) -> Bool {
  if first.is_number() { return second.is_numeric() or second.sounds_like_digit() }

  first.sounds_like_digit() and second.is_number() and not second.is_digits()
}

// Whether these neighbours are figures that can't be the two halves of a position. Halves have the
// same length, except for an easting and a northing in metres, or a latitude and a longitude.
pub fn are_unmatched(first: Token, second: Token) -> Bool {
  (left, right) = (first.figure_count(), second.figure_count())
  left > 0
    and right > 0
    and left != right
    and second.before.trim() is "" | ","
    and not (left == 6 and right == 7)
    and not (first.before == "." and right == 3)
}
