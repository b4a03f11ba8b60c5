// Finds the details of a message: the parts that are said without a pause, and repeated back.
import unicode
import ./brigade { LocalWord }
import ./codes { find_codes }
import ./english
import ./map_references {
  degrees_end, is_announced, is_decimal_position, is_square, is_zone, latitude_after, reference_end,
  starts_code, usual_figures,
}
import ./numbers {
  are_unbroken, figures_said, has_minus, is_break, is_digit_by_digit, is_time, number_end,
}
import ./positions { Position, position_at }
import ./quantities { figures_in, listings_before, splits_quantity, stands_apart }
import ./tokens { Token, can_continue_name, is_glued, is_initial, starts_clause }
import ./vocabulary { keys_of }

// `bracketed` is whatever the writer put in [square brackets], `name` is one that isn't listed, and
// `unnumbered` is a call sign that's typed without its number.
pub type Kind = call_sign | road | map_reference | bracketed | code | number | name | unnumbered

// The tokens from `start` up to `end`.
pub data Detail { kind: Kind, start: Size, end: Size }

pub fn Detail.has(self, at: Int) -> Bool { @start <= at < @end }

// Whether a pause before the token at `at` would fall inside it.
pub fn Detail.is_split_at(self, at: Int) -> Bool { @start < at < @end }

// Whether a detail of one of these kinds holds the token at `at`.
pub fn is_in_detail(details: [Detail], at: Int, kinds: [Kind] = Kind.all) -> Bool {
  details.any(detail => detail.has(at) and kinds.has(detail.kind))
}

// Whether a pause before the token at `at` would fall inside a detail of one of these kinds.
pub fn cuts_detail(details: [Detail], at: Int, kinds: [Kind] = Kind.all) -> Bool {
  details.any(detail => detail.is_split_at(at) and kinds.has(detail.kind))
}

// Whether a detail of one of these kinds starts with the token at `at`.
pub fn starts_detail(details: [Detail], at: Int, kinds: [Kind] = Kind.all) -> Bool {
  details.any(detail => detail.start == at and kinds.has(detail.kind))
}

// Whether a detail of one of these kinds ends just before the token at `at`.
pub fn follows_detail(details: [Detail], at: Int, kinds: [Kind] = Kind.all) -> Bool {
  details.any(detail => detail.end == at and kinds.has(detail.kind))
}

// Whether this name says whose call sign follows, as "St Andrews" does in "St Andrews Tanker 2".
pub fn Detail.is_start_of_call_sign(self, details: [Detail]) -> Bool {
  starts_detail(details, @end - 1, [:call_sign])
}

// Whether the writer may put a pause in it with a bar.
pub fn Detail.gives_way_to_bar(self, details: [Detail]) -> Bool {
  match @kind {
    :road | :number => true
    :name => not @is_start_of_call_sign(details)
    :call_sign | :unnumbered | :map_reference | :code | :bracketed => false
  }
}

// A run of capitalized words is more likely a heading than one name if it's longer than this.
const most_words_in_name = 4

// Whether each place where the word is typed is one of the details.
pub spec fn has_mentions(details: [Detail], tokens: [Token], word: LocalWord) -> Bool {
  every start in 0..tokens.size {
    if is_typed_at(tokens, start, word) {
      any detail in details {
        detail.start == start
          and detail.end == start + word.tokens.size
          and (word.kind is not :call_sign or detail.kind is :call_sign)
      }
    }
  }
}

// Whether each latitude is in one detail with its longitude.
pub spec fn has_positions(details: [Detail], tokens: [Token]) -> Bool {
  every start in 0..tokens.size {
    if is_decimal_position(tokens, start) {
      any detail in details {
        detail.kind is :map_reference and detail.start == start and detail.end >= start + 4
      }
    }
  }
}

// Whether the writer put all of it in square brackets, or it's one of the brigade's names.
pub spec fn is_certain(detail: Detail, tokens: [Token], words: [LocalWord]) -> Bool {
  is_in_brackets(detail, tokens) or any word in words { is_mention(detail, tokens, word) }
}

spec fn is_in_brackets(detail: Detail, tokens: [Token]) -> Bool {
  detail.start < detail.end <= tokens.size
    and tokens[detail.start].before.has('[')
    and tokens[detail.end - 1].after.has(']')
}

spec fn is_mention(detail: Detail, tokens: [Token], word: LocalWord) -> Bool {
  is_typed_at(tokens, detail.start, word) and detail.end == detail.start + word.tokens.size
}

pub spec fn is_covered(at: Int, details: [Detail]) -> Bool {
  any detail in details { detail.start <= at < detail.end }
}

spec fn have_no_breaks(details: [Detail], tokens: [Token]) -> Bool {
  every detail in details { are_unbroken(tokens, detail.start, detail.end) }
}

// Details may overlap. In "Mount Bell 1", a road mustn't hide the call sign "Bell 1".
pub fn find_details(tokens: [Token], words: [LocalWord]) -> List<Detail> {
  claim every word in words {
    if word.kind is :road | :call_sign { has_mentions(result, tokens, word) }
  }

  claim has_positions(result, tokens)
  claim every at, token in tokens {
    if token.is_numeric() { is_covered(at, result) }
  }

  claim every detail in result {
    is_certain(detail, tokens, words) or are_unbroken(tokens, detail.start, detail.end)
  }

  listed = listed_names(tokens, words)
  call_signs = words.filter(word => word.kind is :call_sign)
  apart = numbers_apart(tokens, call_signs, listed)
  similar = call_signs.flat_map(word => variants(tokens, word, call_signs, apart))
  leading = numbers_before_positions(tokens, listed + similar)
  named = positions(tokens, leading)
  unnamed = references(tokens, listed + named, leading) + reversed_positions(tokens, named)

  // This step keeps the last claim's proof quick.
  prove have_no_breaks(similar, tokens) and have_no_breaks(unnamed, tokens)
  settled = listed + similar + named + unnamed + bracketed(tokens)
  known = settled + find_codes(tokens, settled)
  known + other_details(tokens, known, words)
}

fn listed_names(tokens: [Token], words: [LocalWord]) -> List<Detail> {
  claim every word in words {
    if word.kind is :road | :call_sign { has_mentions(result, tokens, word) }
  }

  claim every detail in result {
    any word in words { is_mention(detail, tokens, word) }
  }

  var found = List<Detail>()
  for word in words {
    match word.kind {
      :road => found += mentions(tokens, word, :road)
      :call_sign => found += mentions(tokens, word, :call_sign)
      :standard_word => {}
    }
  }

  found
}

spec fn is_exactly_at(tokens: [Token], start: Int, word: LocalWord) -> Bool {
  0 <= start <= tokens.size - word.tokens.size and every index, listed in word.tokens {
    tokens[start + index].key == listed.key
      and (index == 0 or tokens[start + index].before == listed.before)
  }
}

// Whether the word is typed at `start`, whatever its capitals, abbreviations and spacing. Pumper 5
// isn't typed in "Pumper 5.5 km".
pub fn is_typed_at(tokens: [Token], start: Size, word: LocalWord) -> Bool {
  claim if result { start + word.tokens.size <= tokens.size }
  claim if result {
    every index, listed in word.tokens { tokens[start + index].key == listed.key }
  }

  claim if is_exactly_at(tokens, start, word) {
    result or word.kind is :call_sign and splits_quantity(tokens, start + word.tokens.size)
  }

  if start + word.tokens.size > tokens.size { return false }
  for index, listed in word.tokens {
    at = start + index
    if tokens[at].key != listed.key { return false }
    if index > 0
        and not can_continue_name(tokens, at)
        and tokens[at].before.trim() != listed.before.trim() {
      return false
    }
  }

  not (word.kind is :call_sign and splits_quantity(tokens, start + word.tokens.size))
}

// Whether these tokens are only part of a listed name, as "Hill Road" is of Red Hill Road.
pub fn is_in_longer_name(tokens: [Token], start: Size, end: Size, words: [LocalWord]) -> Bool {
  words.any(word => {
    word.kind is not :standard_word
      and word.tokens.size > end - start
      and any first in max(end - word.tokens.size, 0)..=start { is_typed_at(tokens, first, word) }
  })
}

fn mentions(tokens: [Token], word: LocalWord, kind: Kind) -> List<Detail> {
  claim if word.kind is not :call_sign or kind is :call_sign { has_mentions(result, tokens, word) }
  claim every detail in result { is_mention(detail, tokens, word) }

  var found = List<Detail>()
  for start in 0..tokens.size {
    if is_typed_at(tokens, start, word) {
      found.push(Detail { kind, start, end: start + word.tokens.size })
    }
  }

  found
}

// Returns where each number starts that follows a call sign's words, but isn't that call sign's.
fn numbers_apart(tokens: [Token], call_signs: [LocalWord], listed: [Detail]) -> List<Size> {
  var found = List<Size>()
  for start in 1..tokens.size {
    if not tokens[start].is_number() and figures_said(tokens, start).is_empty() { continue }
    listings = listings_before(tokens, start, call_signs)
    if listings.is_empty() { continue }
    end = spread_number_end(tokens, start, call_signs)
      else call_number_end(tokens, start, [], call_signs)
    if stands_apart(tokens, start, end, listings, listed) { found.push(start) }
  }

  found
}

// Finds a call sign where it's shortened or has another number, so that listing "Wattle Flat
// Tanker 1" also protects "Tanker 7".
fn variants(
  tokens: [Token],
  call_sign: LocalWord,
  call_signs: [LocalWord],
  apart: [Size],
) -> List<Detail> {
  claim have_no_breaks(result, tokens)

  var found = List<Detail>()
  for first, listed in call_sign.tokens {
    if listed.is_number() { continue }
    for start, token in tokens {
      if token.key == listed.key
          and variant_at(tokens, start, call_sign.tokens[first..], call_signs, apart)
            is some(detail) {
        found.push(detail)
      }
    }
  }

  found
}

// Follows the pattern as far as it matches, which has to be past a number, or all the way to one.
fn variant_at(
  tokens: [Token],
  start: Size,
  pattern: [Token],
  call_signs: [LocalWord],
  apart: [Size],
) -> Detail? {
  claim if result is some(detail) { are_unbroken(tokens, detail.start, detail.end) }

  var at = start + 1, index = 1, has_number = false
  while at < tokens.size and index < pattern.size and can_continue_name(tokens, at) {
    if is_break(tokens, at) or apart.has(at) { break }
    if pattern[index].is_number() and spread_number_end(tokens, at, call_signs) is some(end) {
      (at, index, has_number) = (end, number_end(pattern, index), true)
    } else if pattern[index].is_number() and could_replace(tokens[at], pattern[index]) {
      index = number_end(pattern, index)
      at = call_number_end(tokens, at, pattern[index..], call_signs)
      has_number = true
    } else if has_number
        and could_be_pronoun(tokens, at)
        and not lists_letter_i(pattern[..=index], tokens[start..at]) {
      break
    } else if tokens[at].key == pattern[index].key or has_number and is_call_letter(tokens, at) {
      (at, index) = (at + 1, index + 1)
    } else if not has_number and tokens[at].key is "no" | "number" {
      at += 1
    } else {
      break
    }
  }

  if has_number { return Detail { kind: :call_sign, start, end: at } }

  // Without its number it's read like a name, and may be part of a longer one.
  lacks_only_number = index >= 2 and index < pattern.size and pattern[index].is_number()
  if lacks_only_number { Detail { kind: :unnumbered, start, end: at } } else { none }
}

// Whether it could be the letter in "Car 1 Bravo" or "Car 1B". The number in "Car 20 L" has already
// been found to stand apart.
fn is_call_letter(tokens: [Token], at: Size) -> Bool {
  token = tokens[at]
  token.names_letter
    or token.is_single_letter() and token.is_capitals() and not is_initial(tokens, at)
}

// As in "Car 1 I need water". A capital on the next line starts a new sentence.
fn could_be_pronoun(tokens: [Token], at: Size) -> Bool {
  [token, next, ..] = tokens[at..] else return false
  token.text == "I"
    and not token.before.is_empty()
    and unicode.trim(next.before).is_empty()
    and not next.starts_with_digit()
    and not (next.before.has('\n') and next.is_capitalized())
}

// Whether `listed` is what has been typed so far, and then the letter I.
fn lists_letter_i(listed: [Token], typed: [Token]) -> Bool {
  last = listed.size - 1
  listed[last].key is "i" | "india"
    and figures_in(listed, 0, last) == figures_in(typed, 0, typed.size)
}

// Returns where a listed number ends, if it's typed as several, as 331 is in "Helitak 3 3 1" and
// "Helitak three thirty one". The shortest counts, so "Tanker 1 2 crew" is still for Tanker 1.
fn spread_number_end(tokens: [Token], start: Size, call_signs: [LocalWord]) -> Size? {
  require 0 < start < tokens.size
  claim if result is some(end) {
    start < end <= tokens.size and are_unbroken(tokens, start, end)
  }

  var figures = ""
  for at in start..tokens.size {
    invariant are_unbroken(tokens, start, at)

    said = figures_said(tokens, at)
    if said.is_empty() or at > start and (starts_clause(tokens, at) or is_break(tokens, at)) {
      break
    }

    figures.add(said)
    if call_signs.any(listed => is_numbered(listed, tokens[start - 1], figures)) {
      is_spread = not tokens[start].is_number() or at >= number_end(tokens, start)
      return if is_spread and not splits_quantity(tokens, at + 1) {
        number_end(tokens, at)
      } else {
        none
      }
    }
  }

  none
}

// Returns where a call sign's number ends. `rest` is what's listed after that.
//
// Digits that are typed as words have nothing between them to show this. So in "Pumper five two
// crew" it's the longest number that's listed, but "Pumper five two, go" is for Pumper 52.
fn call_number_end(tokens: [Token], start: Size, rest: [Token], call_signs: [LocalWord]) -> Size {
  require 0 < start < tokens.size
  claim start < result <= tokens.size and are_unbroken(tokens, start, result)

  end = number_end(tokens, start)
  if end == start + 1 or end == tokens.size or starts_clause(tokens, end) { return end }
  if rest.first()?.key == tokens[end].key { return end }
  if not is_digit_by_digit(tokens[start..end]) { return end }
  for shorter in reverse start + 1..=end {
    if call_signs.any(
      listed => is_numbered(listed, tokens[start - 1], figures_of(tokens[start..shorter]))
    ) {
      return shorter
    }
  }

  end
}

// Whether that number follows that word in the call sign.
fn is_numbered(call_sign: LocalWord, word: Token, figures: Str) -> Bool {
  listed = call_sign.tokens
  any at in 1..listed.size {
    listed[at - 1].key == word.key and figures_of(listed[at..number_end(listed, at)]) == figures
  }
}

fn figures_of(number: [Token]) -> Text { number.map(token => token.key).join("") }

// "Give the tanker 4000 litres" has no call sign in it.
fn could_replace(typed: Token, listed: Token) -> Bool {
  typed.is_number() and typed.figure_count() <= max(3, listed.figure_count())
}

// Returns where each whole number or time starts that only seems to have a position's first letter,
// as the 1 does in "Tanker 1 S37 48.816 E144 57.786". `names` has the roads and call signs.
fn numbers_before_positions(tokens: [Token], names: [Detail]) -> List<Size> {
  var found = List<Size>()
  for start, token in tokens {
    end = start + if is_time(tokens, start) { 2 } else { 1 }
    next = tokens.get(end) else continue
    if not token.is_digits() or next.is_digits() or position_at(tokens, end)?.is_likely != true {
      continue
    }

    could_belong =
      position_at(tokens, start)?.is_likely == true or is_zone(token) and next.key == "e"
    if not could_belong or cuts_detail(names, start) { found.push(start) }
  }

  found
}

// No reference starts at a position in `leading`.
fn references(tokens: [Token], settled: [Detail], leading: [Size]) -> List<Detail> {
  claim has_positions(result, tokens) and have_no_breaks(result, tokens)

  var found = List<Detail>(), announced_until = 0
  for start, token in tokens {
    // A latitude and its longitude stay together, whatever else the latitude could belong to.
    if degrees_end(tokens, start) is some(end) {
      found.push(Detail { kind: :map_reference, start, end })
      continue
    }

    // The 331 in "Helitak 331 123 456" is spoken for.
    if token.is_digits() and cuts_detail(settled, start) { continue }
    if leading.has(start) { continue }

    // So is the 12 in "Melway 45 K12 A123BC", but the 45 in "grid 1234 45 K12" could be a page.
    if token.is_digits()
        and start + 1 == announced_until
        and starts_code(tokens, start + 1)
        and not (token.text.size <= 2 and is_square(tokens, start + 1)) {
      continue
    }

    // Nor is "456 400" a pair in "grid 123 456 400 sheep". But in a bare "100 123 456", either pair
    // could be the reference, so both count. So does an easting in metres with its northing.
    has_cue = is_announced(tokens, start)
    could_start = has_cue or start >= announced_until or token.figure_count() >= usual_figures
    if could_start and reference_end(tokens, start) is some(end) {
      found.push(Detail { kind: :map_reference, start, end })
      if has_cue { announced_until = max(announced_until, end) }
    }
  }

  found
}

fn positions(tokens: [Token], leading: [Size]) -> List<Detail> {
  claim have_no_breaks(result, tokens)

  var found = List<Detail>(), last = Position { end: 0, is_likely: false }
  for start in 0..tokens.size {
    if leading.has(start) { continue }
    position = position_at(tokens, start) else continue

    // "E 456 N 450" isn't another one in "123 E 456 N 450 sheep". But "7.5 S 37.81 E" mustn't
    // hide the real one in "7.5 S 37.81 E 144.96".
    // Nor may "123456 E 345678 N" hide the one that ends in a northing such as 5812345.
    has_northing = position.is_likely and tokens[position.end - 1].figure_count() > usual_figures
    if start < last.end and (last.is_likely or not position.is_likely) and not has_northing {
      continue
    }

    found.push(Detail { kind: :map_reference, start, end: position.end })
    last = position
  }

  found
}

// Finds the positions that start with a longitude, which mustn't be part of one in `named`.
fn reversed_positions(tokens: [Token], named: [Detail]) -> List<Detail> {
  claim have_no_breaks(result, tokens)

  var found = List<Detail>(), usual: Detail? = none
  for start in 0..tokens.size {
    if found.last() is some(last) and start < last.end { continue }
    if degrees_end(tokens, start) is some(end) {
      usual = Detail { kind: :map_reference, start, end }
    }

    (middle, end) = latitude_after(tokens, start) else continue

    // "144.96, -37.82" isn't a third one in "-37.81, 144.96, -37.82, 144.97".
    is_between = usual is some(first)
      and first.has(start)
      and degrees_end(tokens, middle) is not none
      and has_minus(tokens, first.start) == has_minus(tokens, middle)
    if not is_between and not is_in_detail(named, start) {
      found.push(Detail { kind: :map_reference, start, end })
    }
  }

  found
}

fn bracketed(tokens: [Token]) -> List<Detail> {
  claim every detail in result { is_in_brackets(detail, tokens) }

  var found = List<Detail>(), opened = List<Size>()
  for at, token in tokens {
    invariant every start in opened { start < at and tokens[start].before.has('[') }

    if token.before.has('[') { opened.grow_by(unpaired(token.before).opening, at) }
    if not token.after.has(']') { continue }
    for _ in 0..unpaired(token.after).closing {
      start = opened.pop() else break
      found.push(Detail { kind: :bracketed, start, end: at + 1 })
    }
  }

  found
}

data Brackets { closing: Size = 0, opening: Size = 0 }

// Counts the square brackets among these signs, leaving out any empty pair.
fn unpaired(signs: Str) -> Brackets {
  var brackets = Brackets {}
  for byte in signs.bytes {
    if byte == '[' { brackets.opening += 1 }
    if byte != ']' { continue }
    if brackets.opening > 0 { brackets.opening -= 1 } else { brackets.closing += 1 }
  }

  brackets
}

// Finds the numbers and the unlisted names among the tokens that aren't in a known detail.
fn other_details(tokens: [Token], known: [Detail], words: [LocalWord]) -> List<Detail> {
  claim have_no_breaks(result, tokens)
  claim every at, token in tokens {
    if token.is_numeric() { is_covered(at, known) or is_covered(at, result) }
  }

  var is_free = List.filled(tokens.size, true)
  for detail in known {
    invariant every at, free in is_free { free or is_covered(at, known) }

    if detail.kind is :name | :unnumbered { continue }
    for at in detail.start..detail.end { is_free[at] = false }
  }

  openings = opening_words(tokens, is_free, known, words)
  var found = List<Detail>(), start = 0
  while start < tokens.size {
    invariant every at, token in tokens {
      if at < start and token.is_numeric() { is_covered(at, known) or is_covered(at, found) }
    }

    var end = start + 1
    if is_free[start] and tokens[start].is_numeric() {
      end = amount_end(tokens, is_free, start)
      found.push(Detail { kind: :number, start, end })
    } else if is_free[start]
        and not openings.has(start)
        and name_end(tokens, is_free, known, start, words) is some(after) {
      end = after
      is_joined = leads_call_sign(tokens, known, end, words)
      found.push(Detail { kind: :name, start, end: if is_joined { end + 1 } else { end } })
    }

    start = end
  }

  found
}

// Returns the positions of the standard words that start a sentence and run on into a call sign, as
// in "Mayday Mayday Tanker 1". They look like a name, but don't say whose call sign it is.
fn opening_words(
  tokens: [Token],
  is_free: [Bool],
  known: [Detail],
  words: [LocalWord],
) -> List<Size> {
  var found = List<Size>()
  for start in 0..tokens.size {
    if not starts_sentence(tokens, start) { continue }
    end = standard_words_end(tokens, start, words)
    if end == start or end == tokens.size or starts_clause(tokens, end) { continue }
    if known.any(each => each.kind is :call_sign | :unnumbered and start < each.start <= end)
        or name_end(tokens, is_free, known, end, words) is some(after)
          and leads_call_sign(tokens, known, after, words) {
      for at in start..end { found.push(at) }
    }
  }

  found
}

// Returns the position after any standard words that come one after another from `start`.
pub fn standard_words_end(tokens: [Token], start: Size, words: [LocalWord]) -> Size {
  var end = start
  loop {
    typed = words.filter(word => word.kind is :standard_word and is_typed_at(tokens, end, word))
    end += typed.map(word => word.tokens.size).max() else return end
  }
}

// Whether a name that ends here says whose call sign follows, as in "Dixons Creek Tanker 1".
fn leads_call_sign(tokens: [Token], known: [Detail], end: Size, words: [LocalWord]) -> Bool {
  0 < end < tokens.size - 1
    and not tokens[end].is_number()
    and not starts_clause(tokens, end)
    and starts_detail(known, end, [:call_sign])
    and (is_number_next(tokens, end)
      or english.qualifies_place(tokens[end - 1].key)
      or not starts_as_listed(tokens[end..], words))
}

// As after the Tanker of "Tanker 1" and "Tanker No. 1".
fn is_number_next(tokens: [Token], at: Size) -> Bool {
  tokens.get(at + 1) is some(next)
    and (next.is_number() or next.digit is not none or next.key is "no" | "number")
}

// "Wattle Flat Tanker 1" already says whose it is, but "Flat Tanker 1" could be Kangaroo Flat's.
fn starts_as_listed(typed: [Token], words: [LocalWord]) -> Bool {
  words.any(word => {
    first = word.tokens.first_items(2)
    word.kind is :call_sign and keys_of(first) == keys_of(typed.first_items(first.size))
  })
}

// A number keeps the word that it counts, as in "4000 litres" or "3 crew".
fn amount_end(tokens: [Token], is_free: [Bool], start: Size) -> Size {
  claim are_unbroken(tokens, start, result)

  end = number_end(tokens, start)

  // The five in "two Five Mile Road" is spoken for.
  for at in start + 1..end {
    if not is_free[at] and not is_glued(tokens, at) { return at }
  }

  next = tokens.get(end) else return end
  is_counted = is_free[end]
    and not starts_clause(tokens, end)
    and not next.is_numeric()
    and not next.sounds_like_digit()
    and not (next.key == "over" and end + 1 == tokens.size)
    and (is_glued(tokens, end)
      or english.is_unit(next.key)
      or not english.is_small_word(next.key) and not looks_like_name(next))
  if not is_counted { return end }
  if end + 1 < tokens.size and tokens[end + 1].before == "/" and not tokens[end + 1].is_number() {
    return end + 2  // as in "40 km/h"
  }

  end + 1
}

fn name_end(
  tokens: [Token],
  is_free: [Bool],
  known: [Detail],
  start: Size,
  words: [LocalWord],
) -> Size? {
  claim if result is some(end) { are_unbroken(tokens, start, end) }

  var end = start
  while end < min(tokens.size, start + most_words_in_name)
      and is_free[end]
      and looks_like_name(tokens[end])
      // The full stop is part of "St. Kilda", but it ends "Main St."
      and (end == start
        or end == start + 1 and can_continue_name(tokens, end)
        or not starts_clause(tokens, end)) {
    end += 1
  }

  if end == start { return none }
  if end < tokens.size
      and (is_free[end] or starts_detail(known, end, [:code]))
      and is_label(tokens[end])
      and not starts_clause(tokens, end) {
    end += 1
  }

  // One word that starts a sentence could be "Send", but "Kangaroo Flat" is two even if a call
  // sign has taken the second.
  if end == start + 1
      and starts_sentence(tokens, start)
      and not (leads_call_sign(tokens, known, end, words)
        and looks_like_name(tokens[end])
        and not is_number_next(tokens, end)) {
    return none
  }

  if words.any(word => word.tokens.size == end - start and is_typed_at(tokens, start, word)) {
    return none  // It's a standard word with a capital.
  }

  end
}

fn looks_like_name(token: Token) -> Bool {
  token.is_capitalized()
    and not token.is_capitals()
    and not token.is_x_ray()
    and not token.is_number()
    and not english.is_small_word(token.key)
}

// As in "Sector B" and "Sector B2".
fn is_label(token: Token) -> Bool {
  (token.is_single_letter() or token.is_x_ray())
    and token.is_capitalized()
    and token.text != "I"
    and not token.is_number()
}

fn starts_sentence(tokens: [Token], at: Size) -> Bool {
  at == 0 or starts_clause(tokens, at) and not tokens[at].before.has(',')
}
