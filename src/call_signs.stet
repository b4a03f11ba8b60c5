// Recognizes a call sign that isn't typed just as it's listed, and says where its number ends and
// whose name leads it.
import unicode
import ./brigade { LocalWord }
import ./details { Detail, have_no_breaks, starts_detail }
import ./english
import ./numbers {
  are_unbroken, figures_in, figures_said, has_minus, is_break, is_digit_by_digit, number_end,
}
import ./quantities { is_quantity, splits_quantity }
import ./tokens { Token, can_continue_name, is_initial, starts_clause }
import ./vocabulary { keys_of }

// Finds each call sign that's shortened or has another number or letter, so that listing "Wattle
// Flat Tanker 1" also protects "Tanker 7". `listed` has the names that are typed as they're listed.
pub fn find_call_signs(tokens: [Token], words: [LocalWord], listed: [Detail]) -> List<Detail> {
  claim have_no_breaks(result, tokens)
  claim every detail in result { detail.kind is :call_sign | :unnumbered }

  call_signs = words.filter(word => word.kind is :call_sign)
  apart = numbers_apart(tokens, call_signs, listed)
  call_signs.flat_map(call_sign => variants(tokens, call_sign, call_signs, apart))
}

// Tries the call sign from each of its words. No number in `apart` is taken for its own.
fn variants(
  tokens: [Token],
  call_sign: LocalWord,
  call_signs: [LocalWord],
  apart: [Size],
) -> List<Detail> {
  claim have_no_breaks(result, tokens)
  claim every detail in result { detail.kind is :call_sign | :unnumbered }

  var found = List<Detail>()
  for first, listed in call_sign.tokens {
    if listed.is_number() { continue }
    for start, token in tokens {
      if token.key == listed.key
          and variant_at(tokens, start, call_sign.tokens[first..], call_signs, apart)
            is some(detail) {
        found.push(detail)
      }
    }
  }

  found
}

// Follows the pattern as far as it matches, which has to be past a number, or all the way to one.
fn variant_at(
  tokens: [Token],
  start: Size,
  pattern: [Token],
  call_signs: [LocalWord],
  apart: [Size],
) -> Detail? {
  claim if result is some(detail) { are_unbroken(tokens, detail.start, detail.end) }

  var at = start + 1, index = 1, has_number = false
  while at < tokens.size and index < pattern.size and can_continue_name(tokens, at) {
    if is_break(tokens, at) or apart.has(at) { break }
    if pattern[index].is_number() and spread_number_end(tokens, at, call_signs) is some(end) {
      (at, index, has_number) = (end, number_end(pattern, index), true)
    } else if pattern[index].is_number() and could_replace(tokens[at], pattern[index]) {
      index = number_end(pattern, index)
      at = call_number_end(tokens, at, pattern[index..], call_signs)
      has_number = true
    } else if has_number
        and could_be_pronoun(tokens, at)
        and not lists_letter_i(pattern[..=index], tokens[start..at]) {
      break
    } else if tokens[at].key == pattern[index].key or has_number and is_call_letter(tokens, at) {
      (at, index) = (at + 1, index + 1)
    } else if not has_number and english.is_number_label(tokens[at].key) {
      at += 1
    } else {
      break
    }
  }

  if has_number { return Detail { kind: :call_sign, start, end: at } }

  // Without its number it's read like a name, and may be part of a longer one.
  lacks_only_number = index >= 2 and index < pattern.size and pattern[index].is_number()
  if lacks_only_number { Detail { kind: :unnumbered, start, end: at } } else { none }
}

// "Give the tanker 4000 litres" has no call sign in it.
fn could_replace(typed: Token, listed: Token) -> Bool {
  typed.is_number() and typed.figure_count() <= max(3, listed.figure_count())
}

// Whether it could be the letter in "Car 1 Bravo" or "Car 1B". The number in "Car 20 L" has already
// been found to stand apart.
fn is_call_letter(tokens: [Token], at: Size) -> Bool {
  token = tokens[at]
  token.names_letter
    or token.is_single_letter() and token.is_capitals() and not is_initial(tokens, at)
}

// As in "Car 1 I need water". A capital on the next line starts a new sentence.
fn could_be_pronoun(tokens: [Token], at: Size) -> Bool {
  [token, next, ..] = tokens[at..] else return false
  token.text == "I"
    and not token.before.is_empty()
    and unicode.trim(next.before).is_empty()
    and not next.starts_with_digit()
    and not (next.before.has('\n') and next.is_capitalized())
}

// Whether `listed` is what has been typed so far, and then the letter I.
fn lists_letter_i(listed: [Token], typed: [Token]) -> Bool {
  last = listed.size - 1
  listed[last].key is "i" | "india"
    and figures_in(listed, 0, last) == figures_in(typed, 0, typed.size)
}

// Returns where a listed number ends, if it's typed as several, as 331 is in "Helitak 3 3 1" and
// "Helitak three thirty one". The shortest counts, so "Tanker 1 2 crew" is still for Tanker 1.
fn spread_number_end(tokens: [Token], start: Size, call_signs: [LocalWord]) -> Size? {
  require 0 < start < tokens.size
  claim if result is some(end) {
    start < end <= tokens.size and are_unbroken(tokens, start, end)
  }

  var figures = ""
  for at in start..tokens.size {
    invariant are_unbroken(tokens, start, at)

    said = figures_said(tokens, at)
    if said.is_empty() or at > start and (starts_clause(tokens, at) or is_break(tokens, at)) {
      break
    }

    figures.add(said)
    if call_signs.any(listed => is_numbered(listed, tokens[start - 1], figures)) {
      is_spread = not tokens[start].is_number() or at >= number_end(tokens, start)
      return if is_spread and not splits_quantity(tokens, at + 1) {
        number_end(tokens, at)
      } else {
        none
      }
    }
  }

  none
}

// Returns where a call sign's number ends. `rest` is what's listed after that.
//
// Digits that are typed as words have nothing between them to show this. So in "Pumper five two
// crew" it's the longest number that's listed, but "Pumper five two, go" is for Pumper 52.
fn call_number_end(tokens: [Token], start: Size, rest: [Token], call_signs: [LocalWord]) -> Size {
  require 0 < start < tokens.size
  claim start < result <= tokens.size and are_unbroken(tokens, start, result)

  end = number_end(tokens, start)
  if end == start + 1 or end == tokens.size or starts_clause(tokens, end) { return end }
  if rest.first()?.key == tokens[end].key { return end }
  if not is_digit_by_digit(tokens[start..end]) { return end }
  for shorter in reverse start + 1..=end {
    figures = figures_in(tokens, start, shorter)
    if call_signs.any(listed => is_numbered(listed, tokens[start - 1], figures)) { return shorter }
  }

  end
}

// Whether those figures follow that word in the call sign. The list is taken as it's written, so a
// "twelve" there isn't the figures 12.
fn is_numbered(call_sign: LocalWord, word: Token, figures: Str) -> Bool {
  listed = call_sign.tokens
  any at in 1..listed.size {
    listed[at - 1].key == word.key
      and keys_of(listed[at..number_end(listed, at)]).join("") == figures
  }
}

// Returns where each number starts that follows a call sign's words, but isn't that call sign's.
fn numbers_apart(tokens: [Token], call_signs: [LocalWord], listed: [Detail]) -> List<Size> {
  var found = List<Size>()
  for start in 1..tokens.size {
    if not tokens[start].is_number() and figures_said(tokens, start).is_empty() { continue }
    listings = listings_before(tokens, start, call_signs)
    if listings.is_empty() { continue }
    end = spread_number_end(tokens, start, call_signs)
      else call_number_end(tokens, start, [], call_signs)
    if stands_apart(tokens, start, end, listings, listed) { found.push(start) }
  }

  found
}

// A call sign that could be the one that's typed before a number. `words` is how many of its words
// are typed there, and `figures` is the number that it has next.
data Listing { words: Size, figures: Text? }

// Returns the call signs with the most words typed just before `at`, so that "Yea Pumper 2" isn't
// judged by Kinglake Pumper 2. One that has no number only counts if it's typed in full.
fn listings_before(tokens: [Token], at: Size, call_signs: [LocalWord]) -> List<Listing> {
  require at < tokens.size

  typed = without_number_label(tokens[..at])
  var found = List<Listing>()
  for call_sign in call_signs {
    listed = call_sign.tokens
    if words_shared(typed, listed) == listed.size and not listed.any(token => token.is_number()) {
      found.push(Listing { words: listed.size, figures: none })
    }

    for start in 1..listed.size {
      words = words_shared(typed, without_number_label(listed[..start]))
      if words > 0 and listed[start].is_number() {
        found.push(Listing { words, figures: figures_in(listed, start, number_end(listed, start)) })
      }
    }
  }

  most = found.map(listing => listing.words).max()
  found.filter(listing => listing.words == most)
}

fn without_number_label(words: [Token]) -> [Token] {
  has_label = words.last() is some(last) and english.is_number_label(last.key)
  if has_label { words[..words.size - 1] } else { words }
}

// Counts the words that both end with, back to the start of the typed clause.
fn words_shared(typed: [Token], listed: [Token]) -> Size {
  var count = 0
  while count < min(typed.size, listed.size) {
    (at, index) = (typed.size - count, listed.size - count)
    if typed[at - 1].key != listed[index - 1].key { break }
    if count > 0 and not can_continue_name(typed, at) and not starts_clause(listed, index) { break }
    count += 1
  }

  count
}

// Whether the number from `start` up to `end` is no part of the call sign before it. `names` has
// the listed names in the message.
fn stands_apart(
  tokens: [Token],
  start: Size,
  end: Size,
  listings: [Listing],
  names: [Detail],
) -> Bool {
  require start < end <= tokens.size

  figures = figures_in(tokens, start, end)
  if listings.any(listing => listing.figures == figures) { return false }

  // There's no unit in "Tanker 7 Miles Road".
  before_name = if starts_detail(names, end) { tokens[..end] } else { tokens }
  if is_quantity(before_name, start, end) { return true }

  is_plain = not has_minus(tokens, start) and (end == start + 1 or not tokens[start].is_digits())
  ends_clause = end == tokens.size or starts_clause(tokens, end)
  listings.any(listing => listing.figures is none) and not (is_plain and ends_clause)
}

// Whether a name that ends here says whose call sign follows, as in "Dixons Creek Tanker 1".
pub fn leads_call_sign(tokens: [Token], known: [Detail], end: Size, words: [LocalWord]) -> Bool {
  0 < end < tokens.size - 1
    and not tokens[end].is_number()
    and not starts_clause(tokens, end)
    and starts_detail(known, end, [:call_sign])
    and (is_number_next(tokens, end)
      or english.qualifies_place(tokens[end - 1].key)
      or not starts_as_listed(tokens[end..], words))
}

// As after the Tanker of "Tanker 1" and "Tanker No. 1".
pub fn is_number_next(tokens: [Token], at: Size) -> Bool {
  tokens.get(at + 1) is some(next)
    and (next.is_number() or next.digit is not none or english.is_number_label(next.key))
}

// "Wattle Flat Tanker 1" already says whose it is, but "Flat Tanker 1" could be Kangaroo Flat's.
fn starts_as_listed(typed: [Token], words: [LocalWord]) -> Bool {
  words.any(word => {
    first = word.tokens.first_items(2)
    word.kind is :call_sign and keys_of(first) == keys_of(typed.first_items(first.size))
  })
}
