// Recognizes a range that has more than a dash between its numbers, such as "5km-10km", "10%-20%"
// and "21st-23rd".
import unicode
import ./english
import ./numbers { number_end }
import ./tokens { Token, is_glued, is_initial, starts_clause }

// As many as a full form can have.
const most_words_in_unit = 4

// The tokens from `start` up to `end`. It's sure if both ends have a unit of measure, or the same
// word.
pub data Range { start: Size, end: Size, is_sure: Bool }

// Returns the range whose second end starts at `at`, if one does.
pub fn range_at(tokens: [Token], at: Size) -> Range? {
  require 0 < at < tokens.size

  if not tokens[at].is_numeric() { return none }
  (signs, is_spaced) = try dash_before(tokens, at)
  first = try last_number(tokens, at)
  after = number_end(tokens, at)
  start = if is_glued_to_figures(tokens, first) { first - 1 } else { first }
  if first + 1 == at {
    has_ordinal = not tokens[first].is_number() or not tokens[at].is_number()
    has_sign = not signs.is_empty() and (not is_spaced or tokens[after - 1].after.contains(signs))
    return if has_ordinal or has_sign { Range { start, end: after, is_sure: false } } else { none }
  }

  // There's no need for a dash in "4-to-6 km".
  if english.is_small_word(tokens[at - 1].key) { return none }
  unit = first + 1
  has_second_unit = has_unit_at(tokens, after)

  // "Row-1 row-2 row-3" has the same word after each number too.
  repeats_word = tokens.get(after)?.key == tokens[unit].key and tokens[first].before != "-"
  is_range = repeats_word
    or if is_spaced {
      is_one_unit(tokens, unit, at) and has_second_unit
    } else {
      is_one_unit(tokens, unit, at) or has_second_unit
    }

  if not is_range { return none }
  Range {
    start,
    end: if repeats_word or has_second_unit { after + 1 } else { after },
    is_sure: repeats_word
      or is_unit_or_month(tokens[unit]) and has_second_unit and is_unit_or_month(tokens[after]),
  }
}

// If a dash comes before the token at `at`, this returns any sign such as % before that, and
// whether it has a space after it. The dash in "5 km -10" is a minus, and one that starts a line is
// a bullet.
fn dash_before(tokens: [Token], at: Size) -> (Str, Bool)? {
  (lead, rest) = unicode.split_prefix_where(tokens[at].before, sign => sign is not '-' | '–')
  trail = try (rest.strip_prefix("-") else rest.strip_prefix("–"))
  signs = if is_initial(tokens, at - 1) { lead.trim().trim_prefix(".") } else { lead.trim() }
  if lead.has('\n') or signs is not "" | "%" | "°" | "'" | "\"" { return none }
  if trail is "" | "." {
    return if lead.has(' ') { none } else { (signs, false) }
  }

  if trail.is_blank() { (signs, true) } else { none }
}

// Returns the position of the last number before `end`, if only a few words of its clause follow.
fn last_number(tokens: [Token], end: Size) -> Size? {
  for at in reverse max(end - 1 - most_words_in_unit, 0)..end {
    if tokens[at].is_numeric() { return at }
    if at > 0 and starts_clause(tokens, at) { break }
  }

  none
}

// As the 30 of "10:30" is.
fn is_glued_to_figures(tokens: [Token], at: Size) -> Bool {
  at > 0 and tokens[at - 1].is_digits() and tokens[at].before != "-" and is_glued(tokens, at)
}

// Any word that's written as one with a number may be its unit, as in "5t" and "20°C".
fn has_unit_at(tokens: [Token], at: Size) -> Bool {
  at < tokens.size
    and not tokens[at].is_numeric()
    and (is_glued(tokens, at) or not starts_clause(tokens, at) and is_unit_or_month(tokens[at]))
}

// As "km", "m/s" and a full form such as "kilometres per hour" are.
fn is_one_unit(tokens: [Token], start: Size, end: Size) -> Bool {
  has_unit_at(tokens, start)
    and every at in start + 1..end { is_glued(tokens, at) or tokens[at].continues_full_form }
}

// One of these letters is only taken for a unit in a range.
fn is_unit_or_month(token: Token) -> Bool {
  english.is_any_unit(token.key) or english.is_month(token.key) or token.key is "g" | "h" | "t"
}
