// Recognizes a position by its two halves, which may come in either order. They're either bare
// degrees, as in "-37.81, 144.96", or say which way they run, as in "lat -37.81 and long 144.96"
// and "345678 east, 5812345 north".
import ./angles {
  Axis, could_be_degrees, could_be_minutes, group_end, is_fraction, is_latitude, is_longitude,
  is_precise,
}
import ./details { Detail, cuts_detail, starts_detail }
import ./numbers { are_unbroken, has_minus, is_break, number_end }
import ./reference_words { is_compass_letter }
import ./tokens { Token, can_continue_name, is_glued, starts_clause }

// Whether four runs of digits are written as "-37.81, 144.96" is, with or without its minus and its
// comma. After a sign such as °, the first two could be the minutes of an angle instead.
pub spec fn is_decimal_position(tokens: [Token], start: Int) -> Bool {
  0 <= start <= tokens.size - 4
    and (every at in start..start + 4 { tokens[at].is_digits() })
    and tokens[start].before.trim() is not "°" | "'" | "’" | "′"
    and tokens[start].text.size == 2
    and tokens[start + 1].before == "."
    and tokens[start + 2].before is " " | ", "
    and tokens[start + 2].text.size == 3
    and tokens[start + 2].text[0] == '1'
    and tokens[start + 3].before == "."
}

// Returns the position after a latitude and its longitude, such as "-37.81, 144.96".
pub fn degrees_end(tokens: [Token], start: Size) -> Size? {
  require start < tokens.size
  claim if is_decimal_position(tokens, start) { result is some(end) and end >= start + 4 }
  claim if result is some(end) { are_unbroken(tokens, start, end) }

  spec is_decimal = is_decimal_position(tokens, start)
  if not is_latitude(tokens, start) { return none }
  middle = angle_end(tokens, start)

  // The latitude is its first two tokens. Saying why keeps the proof quick.
  prove if is_decimal { middle == start + 2 } by {
    prove is_glued(tokens, start + 1) and not is_glued(tokens, start + 2)
  }

  if not could_start_other_half(tokens, middle) or not is_longitude(tokens, middle) { return none }

  angle_end(tokens, middle)
}

// Returns where the latitude starts and ends, if it follows its longitude as in "144.96, -37.81".
// With no minus, only three decimal places in each show that they aren't just two numbers.
pub fn latitude_after(tokens: [Token], start: Size) -> (Size, Size)? {
  require start < tokens.size
  claim if result is some((_, end)) { are_unbroken(tokens, start, end) }

  if not is_longitude(tokens, start) or is_fraction(tokens, start) { return none }
  middle = angle_end(tokens, start)
  if not could_start_other_half(tokens, middle) { return none }
  if not is_latitude(tokens, middle) or tokens[middle].text.size != 2 { return none }
  if has_minus(tokens, middle) or is_precise(tokens, start) and is_precise(tokens, middle) {
    (middle, angle_end(tokens, middle))
  } else {
    none
  }
}

fn could_start_other_half(tokens: [Token], at: Size) -> Bool {
  at < tokens.size and not is_break(tokens, at) and is_linked(tokens, at, between_halves)
}

// An angle may have its letter after it, as in "37.8 S".
fn angle_end(tokens: [Token], start: Size) -> Size {
  end = group_end(tokens, start)
  if end < tokens.size and can_cross(tokens, end) and is_compass_letter(tokens[end]) {
    return end + 1
  }

  end
}

table axis_before(key: Str) -> Axis? {
  "lat" or "latitude" or "northing" or "northings" or "n" or "s" => :north_south
  "long" or "lon" or "lng" or "longitude" or "easting" or "eastings" or "e" => :east_west
  else => none
}

fn axis_after(token: Token) -> Axis? {
  if token.text == "mN" or token.key is "n" | "s" | "north" | "south" { return :north_south }
  if token.text == "mE" or token.key is "e" | "east" { :east_west } else { none }
}

// A half has at most degrees, minutes and seconds.
const most_numbers = 3

// "20 north 30 east" is too rough to be a position.
const fewest_figures = 5

// `is_named_first` tells "S 37" from "37 S".
data Half { axis: Axis, is_named_first: Bool, numbers: Int, is_in_degrees: Bool, end: Size }

// It's likely if its figures fit an Australian latitude and longitude, or an easting and a
// northing.
pub data Position { end: Size, is_likely: Bool }

// Returns the position with named halves that starts at `start`, if one does.
pub fn named_position_at(tokens: [Token], start: Size) -> Position? {
  require start < tokens.size
  claim if result is some(position) { are_unbroken(tokens, start, position.end) }

  // It can't start inside a number or at the S of "37S", but it can at the E of "K12/E 345678".
  follows_sign = not tokens[start].is_digits() and tokens[start].before is "-" | "/"
  if start > 0 and tokens[start - 1].is_digits() and is_glued(tokens, start) and not follows_sign {
    return none
  }

  readings = [named_alike(tokens, start), with_minutes(tokens, start)].filter_map(each => each)
  position = try readings.max_by(each => each.end)
  if any at in start + 1..position.end { is_break(tokens, at) } { return none }
  position
}

// Returns where the second half would start, if the first ends at `end`.
fn second_start(tokens: [Token], end: Size) -> Size? {
  next = if tokens.get(end)?.key == "and" { end + 1 } else { end }
  if next < tokens.size and is_linked(tokens, end, between_halves) { next } else { none }
}

// Both halves have their names in front, or both have them after.
fn named_alike(tokens: [Token], start: Size) -> Position? {
  first = try half_at(tokens, start, most_numbers)
  next = try second_start(tokens, first.end)

  // With no word to end it, the second half is as long as the first, apart from the millions in
  // "E 345 678 N 5 812 345".
  has_millions = first.numbers == 2 and tokens.get(after_name(tokens, next))?.figure_count() == 1
  most = if first.is_named_first and not has_millions { first.numbers } else { most_numbers }
  second = try half_at(tokens, next, most)
  are_halves = first.axis != second.axis
    and first.is_named_first == second.is_named_first
    and first.numbers <= second.numbers
    and tokens[start..second.end].sum(token => token.figure_count()) >= fewest_figures
  if not are_halves { return none }

  // A northing has as many figures as its easting, or one more if they're in metres.
  sizes = [tokens[start..next], tokens[next..second.end]].map(
    half => half.sum(token => token.figure_count())
  )
  is_grid = not tokens[start..second.end].any(names_angle)
    and (sizes[0] == sizes[1] or sizes.sorted() == [6, 7])
  Position { end: second.end, is_likely: is_grid or first.is_in_degrees and second.is_in_degrees }
}

// Degrees and decimal minutes show where each half ends, so the names can be anywhere, as in
// "S37 48.816 144 57.786E" or "37S 48.816 144E 57.786".
fn with_minutes(tokens: [Token], start: Size) -> Position? {
  (first_axis, middle) = try half_with_minutes(tokens, start)
  (second_axis, end) = try half_with_minutes(tokens, try second_start(tokens, middle))
  if first_axis != second_axis { Position { end, is_likely: true } } else { none }
}

// Returns its axis and where it ends.
fn half_with_minutes(tokens: [Token], start: Size) -> (Axis, Size)? {
  end = start + 4
  if end > tokens.size or any at in start + 1..end { starts_clause(tokens, at) } { return none }
  half = tokens[start..end]
  name = try half.first_where(token => not token.is_digits())
  axis = try axis_after(name)
  [degrees, minutes, fraction] = half.filter(token => token.is_digits()) else return none
  is_angle =
    could_be_degrees(degrees, axis) and could_be_minutes(minutes) and fraction.before == "."
  if is_angle { (axis, end) } else { none }
}

// Whether a whole number has a space and then a decimal under 100 after it, as in "37 48.816".
pub spec fn is_whole_then_decimal(tokens: [Token], at: Size) -> Bool {
  0 < at < tokens.size - 1
    and (every index in at - 1..=at + 1 { tokens[index].is_digits() })
    and tokens[at - 1].before != "."
    and tokens[at].before == " "
    and tokens[at].text.size <= 2
    and tokens[at + 1].before == "."
}

// Whether an angle's minutes or seconds start at `at`, with no sign to show it. Whole ones look
// like the groups of a grid, so they only count in a reference that's known to be an angle.
pub fn starts_minutes(tokens: [Token], details: [Detail], at: Size) -> Bool {
  require at < tokens.size
  claim if is_whole_then_decimal(tokens, at) { result }

  if at == 0 or not could_be_minutes(tokens[at]) { return false }
  follows_name = at >= 2
    and not tokens[at - 1].is_digits()
    and axis_after(tokens[at - 1]) is not none
    and tokens[at - 1].before.is_blank()
    and not starts_reference(details, at - 1)
  previous = tokens[if follows_name { at - 2 } else { at - 1 }]
  if not previous.is_digits() or previous.before == "." { return false }
  if tokens.get(at + 1) is some(next) and next.is_digits() and next.before == "." { return true }
  not follows_name and details.any(detail => {
    detail.kind is :map_reference
      and detail.is_split_at(at)
      and any index in 0..tokens.size { detail.has(index) and names_angle(tokens[index]) }
  })
}

// Whether one starts at `at`, and nothing before it goes on into that.
fn starts_reference(details: [Detail], at: Size) -> Bool {
  starts_detail(details, at, [:map_reference]) and not cuts_detail(details, at)
}

// A grid runs east and north, and never south.
fn names_angle(token: Token) -> Bool {
  token.key is "s" | "south" | "lat" | "latitude" | "long" | "lon" | "lng" | "longitude"
}

fn half_at(tokens: [Token], start: Size, most: Int) -> Half? {
  name = axis_before(tokens[start].key)
  first = if name is none { start } else { after_name(tokens, start) }
  var at = first, numbers = 0
  while numbers < most and at < tokens.size and tokens[at].is_digits() {
    if numbers > 0 and starts_clause(tokens, at) { break }
    at = number_end(tokens, at)
    numbers += 1
    if at < tokens.size and is_angle_unit(tokens[at]) { at += 1 }
  }

  if numbers == 0 { return none }
  compass = if at < tokens.size and not starts_clause(tokens, at) {
    axis_after(tokens[at])
  } else {
    none
  }

  axis = try (name else compass)
  Half {
    axis,
    is_named_first: name is not none,
    numbers,
    is_in_degrees: could_be_degrees(tokens[first], axis),
    end: if compass == axis { at + 1 } else { at },
  }
}

// A name may have "is" after it, as in "lat is -37.81".
fn after_name(tokens: [Token], name: Size) -> Size {
  if tokens.get(name + 1)?.key == "is" { name + 2 } else { name + 1 }
}

// Some keyboards give º for °.
fn is_angle_unit(token: Token) -> Bool {
  token.text == "\u{ba}" or token.key is "degrees" | "deg" | "minutes" | "min" | "seconds" | "sec"
}

// The punctuation that a position goes on across between its halves, and that any reference does
// between its other parts.
const between_halves = ascii_set(",:;")
const between_parts = ascii_set(",:")

// Whether the token at `at` goes on from the one before, as in a name or across one of these marks.
fn is_linked(tokens: [Token], at: Size, marks: AsciiSet) -> Bool {
  require 0 < at < tokens.size

  can_continue_name(tokens, at) or tokens[at].before.bytes.any(byte => marks.has(byte))
}

// Whether a reference can go on into the token at `at`. It never goes into the next sentence.
pub fn can_cross(tokens: [Token], at: Size) -> Bool {
  not is_break(tokens, at)
    and not ends_in_letter(tokens, at)
    and is_linked(tokens, at, between_parts)
}

// Whether a sentence ends just before `at`, as "Go to zone B." does. The full stops in "Melway p.
// 45" and "E. 345678 N. 5812345" only show that a word is shortened.
fn ends_in_letter(tokens: [Token], at: Size) -> Bool {
  tokens[at - 1].is_single_letter()
    and tokens[at].before.trim() == "."
    and starts_clause(tokens, at)
    and tokens[at - 1].text != "p"
    and named_position_at(tokens, at - 1) is none
}
