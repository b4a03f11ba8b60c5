// Tells a call sign's own number from a quantity that happens to follow it.
import ./brigade { LocalWord }
import ./details { Detail, starts_detail }
import ./english
import ./numbers { figures_said, has_minus, is_digit_by_digit, is_plain_gap, is_time, number_end }
import ./tokens { Token, can_continue_name, starts_clause }

// Whether the number from `start` up to `end` has a decimal point, is a time or has a unit.
fn is_quantity(tokens: [Token], start: Size, end: Size) -> Bool {
  require start < end <= tokens.size

  is_time(tokens, start)
    or tokens[start + 1..end].any(token => token.before == ".")
    or tokens[end - 1].after.trim().chars.first() is some('%' | '°')
    or tokens.get(end) is some(next) and is_plain_gap(next.before) and names_unit(next)
}

// "Lt" is more likely a lieutenant than litres.
fn names_unit(token: Token) -> Bool {
  english.is_measure(token.key)
    and not (token.is_capitalized() and english.is_short_title(token.key))
}

// Whether the number before `at` is only the start of a quantity, as 5 is in "5.5" and "5,000 L".
pub fn splits_quantity(tokens: [Token], at: Size) -> Bool {
  claim if result { 0 < at < tokens.size and number_end(tokens, at - 1) > at }

  if not 0 < at < tokens.size or not tokens[at - 1].is_number() { return false }
  end = number_end(tokens, at - 1)
  end > at and not is_digit_by_digit(tokens[at - 1..end]) and is_quantity(tokens, at - 1, end)
}

// A call sign that could be the one that's typed before a number. `words` is how many of its words
// are typed there, and `figures` is the number that it has next.
pub data Listing { words: Size, figures: Text? }

// Returns the call signs with the most words typed just before `at`, so that "Yea Pumper 2" isn't
// judged by Kinglake Pumper 2. One that has no number only counts if it's typed in full.
pub fn listings_before(tokens: [Token], at: Size, call_signs: [LocalWord]) -> List<Listing> {
  require at < tokens.size

  typed = without_number_word(tokens[..at])
  var found = List<Listing>()
  for call_sign in call_signs {
    listed = call_sign.tokens
    if words_shared(typed, listed) == listed.size and not listed.any(token => token.is_number()) {
      found.push(Listing { words: listed.size, figures: none })
    }

    for start in 1..listed.size {
      words = words_shared(typed, without_number_word(listed[..start]))
      if words > 0 and listed[start].is_number() {
        found.push(Listing { words, figures: figures_in(listed, start, number_end(listed, start)) })
      }
    }
  }

  most = found.map(listing => listing.words).max()
  found.filter(listing => listing.words == most)
}

// As in "Tanker No. 2".
fn without_number_word(words: [Token]) -> [Token] {
  if words.last()?.key is some("no" | "number") { words[..words.size - 1] } else { words }
}

// Counts the words that both end with, back to the start of the typed clause.
fn words_shared(typed: [Token], listed: [Token]) -> Size {
  var count = 0
  while count < min(typed.size, listed.size) {
    (at, index) = (typed.size - count, listed.size - count)
    if typed[at - 1].key != listed[index - 1].key { break }
    if count > 0 and not can_continue_name(typed, at) and not starts_clause(listed, index) { break }
    count += 1
  }

  count
}

// Returns "331" for "3 3 1", "three thirty one" or "three hundred and thirty one", but not "3.31".
pub fn figures_in(tokens: [Token], start: Size, end: Size) -> Text {
  var figures = ""
  for at in start..end {
    token = tokens[at]
    if at > start and token.is_digits() { figures.add(token.before.trim().trim_prefix(",")) }
    said = figures_said(tokens, at)
    if token.key != "and" {
      figures.add(if said.is_empty() { token.key } else { said })
    }
  }

  (hundreds, rest) = figures.cut_text("hundred")
  if rest is some(tens) { hundreds + tens.pad_start(2, '0') } else { hundreds }
}

// Whether the number from `start` up to `end` is no part of the call sign before it. `names` has
// the listed names in the message.
pub fn stands_apart(
  tokens: [Token],
  start: Size,
  end: Size,
  listings: [Listing],
  names: [Detail],
) -> Bool {
  require start < end <= tokens.size

  figures = figures_in(tokens, start, end)
  if listings.any(listing => listing.figures == figures) { return false }

  // There's no unit in "Tanker 7 Miles Road".
  before_name = if starts_detail(names, end) { tokens[..end] } else { tokens }
  if is_quantity(before_name, start, end) { return true }

  is_plain = not has_minus(tokens, start) and (end == start + 1 or not tokens[start].is_digits())
  ends_clause = end == tokens.size or starts_clause(tokens, end)
  listings.any(listing => listing.figures is none) and not (is_plain and ends_clause)
}
