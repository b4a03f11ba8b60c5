// Recognizes a position whose two halves say which way they run, such as "lat -37.81 and long
// 144.96" or "345678 east, 5812345 north". They may come in either order.
import ./details { Detail, cuts_detail, starts_detail }
import ./numbers { are_unbroken, is_break, number_end }
import ./tokens { Token, can_continue_name, is_glued, starts_clause }

type Axis = north_south | east_west

table axis_before(key: Str) -> Axis? {
  "lat" or "latitude" or "northing" or "northings" or "n" or "s" => :north_south
  "long" or "lon" or "lng" or "longitude" or "easting" or "eastings" or "e" => :east_west
  else => none
}

fn axis_after(token: Token) -> Axis? {
  if token.text == "mN" or token.key is "n" | "s" | "north" | "south" { return :north_south }
  if token.text == "mE" or token.key is "e" | "east" { :east_west } else { none }
}

// A half has at most degrees, minutes and seconds.
const most_numbers = 3

// "20 north 30 east" is too rough to be a position.
const fewest_figures = 5

// `is_named_first` tells "S 37" from "37 S".
data Half { axis: Axis, is_named_first: Bool, numbers: Int, is_in_degrees: Bool, end: Size }

// It's likely if its figures fit an Australian latitude and longitude, or an easting and a
// northing.
pub data Position { end: Size, is_likely: Bool }

// Returns the position that starts at `start`, if one does.
pub fn position_at(tokens: [Token], start: Size) -> Position? {
  require start < tokens.size
  claim if result is some(position) { are_unbroken(tokens, start, position.end) }

  // It can't start inside a number or at the S of "37S", but it can at the E of "K12/E 345678".
  follows_sign = not tokens[start].is_digits() and tokens[start].before is "-" | "/"
  if start > 0 and tokens[start - 1].is_digits() and is_glued(tokens, start) and not follows_sign {
    return none
  }

  readings = [named_alike(tokens, start), with_minutes(tokens, start)].filter_map(each => each)
  position = try readings.max_by(each => each.end)
  if any at in start + 1..position.end { is_break(tokens, at) } { return none }
  position
}

// Returns where the second half would start, if the first ends at `end`.
fn second_start(tokens: [Token], end: Size) -> Size? {
  next = if tokens.get(end)?.key == "and" { end + 1 } else { end }
  if next < tokens.size and is_linked(tokens, end) { next } else { none }
}

// Both halves have their names in front, or both have them after.
fn named_alike(tokens: [Token], start: Size) -> Position? {
  first = try half_at(tokens, start, most_numbers)
  next = try second_start(tokens, first.end)

  // With no word to end it, the second half is as long as the first, apart from the millions in
  // "E 345 678 N 5 812 345".
  has_millions = first.numbers == 2 and tokens.get(after_name(tokens, next))?.figure_count() == 1
  most = if first.is_named_first and not has_millions { first.numbers } else { most_numbers }
  second = try half_at(tokens, next, most)
  are_halves = first.axis != second.axis
    and first.is_named_first == second.is_named_first
    and first.numbers <= second.numbers
    and tokens[start..second.end].sum(token => token.figure_count()) >= fewest_figures
  if not are_halves { return none }

  // A northing has as many figures as its easting, or one more if they're in metres.
  sizes = [tokens[start..next], tokens[next..second.end]].map(
    half => half.sum(token => token.figure_count())
  )
  is_grid = not tokens[start..second.end].any(names_angle)
    and (sizes[0] == sizes[1] or sizes.sorted() == [6, 7])
  Position { end: second.end, is_likely: is_grid or first.is_in_degrees and second.is_in_degrees }
}

// Degrees and decimal minutes show where each half ends, so the names can be anywhere, as in
// "S37 48.816 144 57.786E" or "37S 48.816 144E 57.786".
fn with_minutes(tokens: [Token], start: Size) -> Position? {
  (first_axis, middle) = try half_with_minutes(tokens, start)
  (second_axis, end) = try half_with_minutes(tokens, try second_start(tokens, middle))
  if first_axis != second_axis { Position { end, is_likely: true } } else { none }
}

// Returns its axis and where it ends.
fn half_with_minutes(tokens: [Token], start: Size) -> (Axis, Size)? {
  end = start + 4
  if end > tokens.size or any at in start + 1..end { starts_clause(tokens, at) } { return none }
  half = tokens[start..end]
  name = try half.first_where(token => not token.is_digits())
  axis = try axis_after(name)
  [degrees, minutes, fraction] = half.filter(token => token.is_digits()) else return none
  is_angle =
    could_be_degrees(degrees, axis) and could_be_minutes(minutes) and fraction.before == "."
  if is_angle { (axis, end) } else { none }
}

fn could_be_degrees(figures: Token, axis: Axis) -> Bool {
  match axis {
    :north_south => figures.text.size <= 2
    :east_west => figures.text.size == 3 and figures.text[0] == '1'
  }
}

fn could_be_minutes(token: Token) -> Bool {
  token.is_digits() and token.text.size <= 2 and token.before.is_blank()
}

// Whether a whole number has a space and then a decimal under 100 after it, as in "37 48.816".
pub spec fn is_whole_then_decimal(tokens: [Token], at: Size) -> Bool {
  0 < at < tokens.size - 1
    and (every index in at - 1..=at + 1 { tokens[index].is_digits() })
    and tokens[at - 1].before != "."
    and tokens[at].before == " "
    and tokens[at].text.size <= 2
    and tokens[at + 1].before == "."
}

// Whether an angle's minutes or seconds start at `at`, with no sign to show it. Whole ones look
// like the groups of a grid, so they only count in a reference that's known to be an angle.
pub fn starts_minutes(tokens: [Token], details: [Detail], at: Size) -> Bool {
  require at < tokens.size
  claim if is_whole_then_decimal(tokens, at) { result }

  if at == 0 or not could_be_minutes(tokens[at]) { return false }
  follows_name = at >= 2
    and not tokens[at - 1].is_digits()
    and axis_after(tokens[at - 1]) is not none
    and tokens[at - 1].before.is_blank()
    and not starts_reference(details, at - 1)
  previous = tokens[if follows_name { at - 2 } else { at - 1 }]
  if not previous.is_digits() or previous.before == "." { return false }
  if tokens.get(at + 1) is some(next) and next.is_digits() and next.before == "." { return true }
  not follows_name and details.any(detail => {
    detail.kind is :map_reference
      and detail.is_split_at(at)
      and any index in 0..tokens.size { detail.has(index) and names_angle(tokens[index]) }
  })
}

// Whether one starts at `at`, and nothing before it goes on into that.
fn starts_reference(details: [Detail], at: Size) -> Bool {
  starts_detail(details, at, [:map_reference]) and not cuts_detail(details, at)
}

// A grid runs east and north, and never south.
fn names_angle(token: Token) -> Bool {
  token.key is "s" | "south" | "lat" | "latitude" | "long" | "lon" | "lng" | "longitude"
}

fn half_at(tokens: [Token], start: Size, most: Int) -> Half? {
  name = axis_before(tokens[start].key)
  first = if name is none { start } else { after_name(tokens, start) }
  var at = first, numbers = 0
  while numbers < most and at < tokens.size and tokens[at].is_digits() {
    if numbers > 0 and starts_clause(tokens, at) { break }
    at = number_end(tokens, at)
    numbers += 1
    if at < tokens.size and is_angle_unit(tokens[at]) { at += 1 }
  }

  if numbers == 0 { return none }
  compass = if at < tokens.size and not starts_clause(tokens, at) {
    axis_after(tokens[at])
  } else {
    none
  }

  axis = try (name else compass)
  Half {
    axis,
    is_named_first: name is not none,
    numbers,
    is_in_degrees: could_be_degrees(tokens[first], axis),
    end: if compass == axis { at + 1 } else { at },
  }
}

// A name may have "is" after it, as in "lat is -37.81".
fn after_name(tokens: [Token], name: Size) -> Size {
  if tokens.get(name + 1)?.key == "is" { name + 2 } else { name + 1 }
}

// Some keyboards give º for °.
fn is_angle_unit(token: Token) -> Bool {
  token.text == "\u{ba}" or token.key is "degrees" | "deg" | "minutes" | "min" | "seconds" | "sec"
}

// Any punctuation may come between the halves, except the end of a sentence.
pub fn is_linked(tokens: [Token], at: Size) -> Bool {
  require 0 < at < tokens.size

  can_continue_name(tokens, at) or tokens[at].before.bytes.any(byte => byte is ',' | ':' | ';')
}
