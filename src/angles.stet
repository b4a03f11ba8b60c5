// Says what one angle looks like, such as "-37.81" or "37° 48'". It takes two to make a position.
import ./numbers { are_unbroken, is_break, number_end }
import ./tokens { Token }

pub type Axis = north_south | east_west

// Australia's longitudes are all between 100 and 200.
pub fn could_be_degrees(figures: Token, axis: Axis) -> Bool {
  match axis {
    :north_south => figures.text.size <= 2
    :east_west => figures.text.size == 3 and figures.text[0] == '1'
  }
}

pub fn could_be_minutes(token: Token) -> Bool {
  token.is_digits() and token.text.size <= 2 and token.before.is_blank()
}

pub fn is_latitude(tokens: [Token], at: Size) -> Bool {
  token = tokens[at]
  token.is_digits()
    and could_be_degrees(token, :north_south)
    and (is_angle(tokens, at) or token.before.ends_with("-") and (at == 0 or token.before != "-"))
    and not is_minutes_or_seconds(tokens, at)
}

pub fn is_longitude(tokens: [Token], at: Size) -> Bool {
  token = tokens[at]
  token.is_digits() and could_be_degrees(token, :east_west) and is_angle(tokens, at)
}

fn is_angle(tokens: [Token], at: Size) -> Bool {
  tokens[at].after.starts_with("°") or at + 1 < tokens.size and is_fraction(tokens, at + 1)
}

// Whether it comes after a decimal point.
pub fn is_fraction(tokens: [Token], at: Size) -> Bool {
  at > 0 and tokens[at].before == "." and tokens[at - 1].is_digits() and tokens[at].is_digits()
}

pub fn is_precise(tokens: [Token], at: Size) -> Bool {
  at + 1 < tokens.size and is_fraction(tokens, at + 1) and tokens[at + 1].text.size >= 3
}

// Only whole degrees have minutes, so "2.5° 30 sheep" has none, and only those have seconds.
pub fn is_minutes_or_seconds(tokens: [Token], at: Size) -> Bool {
  token = tokens[at]
  token.is_digits()
    and token.text.size <= 2
    and at > 0
    and (token.before.trim() == "°"
      or token.before.trim() is "'" | "’" | "′" and tokens[at - 1].before.trim() == "°")
    and tokens[at - 1].is_digits()
    and not is_fraction(tokens, at - 1)
}

// Returns the position after the figures that start at `start`, with any minutes and seconds.
pub fn group_end(tokens: [Token], start: Size) -> Size {
  require start < tokens.size
  claim start < result <= tokens.size and are_unbroken(tokens, start, result)
  claim if tokens[start].is_digits() and number_end(tokens, start) returns first {
    result == first or first < result and is_minutes_or_seconds(tokens, first)
  }

  var end = if tokens[start].is_digits() { number_end(tokens, start) } else { start + 1 }
  while end < tokens.size and is_minutes_or_seconds(tokens, end) and not is_break(tokens, end) {
    end = number_end(tokens, end)
  }

  end
}

// Returns the mark after an angle's minutes or seconds, and what's said for it.
pub fn angle_unit(tokens: [Token], at: Size) -> (Text, Text)? {
  require at < tokens.size

  whole = if is_fraction(tokens, at) { at - 1 } else { at }
  if not is_minutes_or_seconds(tokens, whole) { return none }
  mark = try tokens[at].after.chars.first()
  if tokens[whole].before.trim() == "°" {
    return if mark is '\'' | '’' | '′' { ("{mark}", "minutes") } else { none }
  }

  if mark is '"' | '”' | '\u{2033}' { ("{mark}", "seconds") } else { none }
}
