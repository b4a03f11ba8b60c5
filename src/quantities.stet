// Recognizes a quantity, such as "500 metres", which may happen to follow a call sign.
import ./english
import ./names { looks_like_name }
import ./numbers { are_unbroken, is_digit_by_digit, is_plain_gap, is_time, number_end }
import ./tokens { Token, is_glued, starts_clause }

// Whether the number from `start` up to `end` has a decimal point, is a time or has a unit.
pub fn is_quantity(tokens: [Token], start: Size, end: Size) -> Bool {
  require start < end <= tokens.size

  is_time(tokens, start)
    or tokens[start + 1..end].any(token => token.before == ".")
    or tokens[end - 1].after.trim().chars.first() is some('%' | '°')
    or tokens.get(end) is some(next) and is_plain_gap(next.before) and could_be_unit(next)
}

// "Lt" is more likely a lieutenant than litres.
fn could_be_unit(token: Token) -> Bool {
  english.is_any_unit(token.key)
    and not (token.is_capitalized() and english.is_short_title(token.key))
}

// Whether the number before `at` is only the start of a quantity, as 5 is in "5.5" and "5,000 L".
pub fn splits_quantity(tokens: [Token], at: Size) -> Bool {
  claim if result { 0 < at < tokens.size and number_end(tokens, at - 1) > at }

  if not 0 < at < tokens.size or not tokens[at - 1].is_number() { return false }
  end = number_end(tokens, at - 1)
  end > at and not is_digit_by_digit(tokens[at - 1..end]) and is_quantity(tokens, at - 1, end)
}

// A number keeps the word that it counts, as in "4000 litres" or "3 crew".
pub fn amount_end(tokens: [Token], is_free: [Bool], start: Size) -> Size {
  claim are_unbroken(tokens, start, result)

  end = number_end(tokens, start)

  // The five in "two Five Mile Road" is spoken for.
  for at in start + 1..end {
    if not is_free[at] and not is_glued(tokens, at) { return at }
  }

  next = tokens.get(end) else return end
  is_counted = is_free[end]
    and not starts_clause(tokens, end)
    and not next.is_numeric()
    and not next.sounds_like_digit()
    and not (next.key == "over" and end + 1 == tokens.size)
    and (is_glued(tokens, end)
      or english.is_common_unit(next.key)
      or not english.is_small_word(next.key) and not looks_like_name(next))
  if not is_counted { return end }
  if end + 1 < tokens.size and tokens[end + 1].before == "/" and not tokens[end + 1].is_number() {
    return end + 2  // as in "40 km/h"
  }

  end + 1
}
