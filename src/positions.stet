// Recognizes a position whose two halves say which way they run, such as "lat -37.81 and long
// 144.96" or "345678 east, 5812345 north". They may come in either order.
import ./numbers { are_unbroken, is_break, number_end }
import ./tokens { Token, can_continue_name, is_glued, starts_clause }

type Axis = north_south | east_west

table axis_before(key: Str) -> Axis? {
  "lat" or "latitude" or "northing" or "northings" or "n" or "s" => :north_south
  "long" or "lon" or "lng" or "longitude" or "easting" or "eastings" or "e" => :east_west
  else => none
}

fn axis_after(token: Token) -> Axis? {
  if token.text == "mN" or token.key is "n" | "s" | "north" | "south" { return :north_south }
  if token.text == "mE" or token.key is "e" | "east" { :east_west } else { none }
}

// A half has at most degrees, minutes and seconds.
const most_numbers = 3

// "20 north 30 east" is too rough to be a position.
const fewest_figures = 5

// `is_named_first` tells "S 37" from "37 S".
data Half { axis: Axis, is_named_first: Bool, numbers: Int, end: Size }

// Returns where the position that starts at `start` ends, if one does.
pub fn position_end(tokens: [Token], start: Size) -> Size? {
  require start < tokens.size
  claim if result is some(end) { are_unbroken(tokens, start, end) }

  if start > 0 and tokens[start - 1].is_digits() and is_glued(tokens, start) { return none }
  first = try half_at(tokens, start, most_numbers)
  next = if tokens.get(first.end)?.key == "and" { first.end + 1 } else { first.end }
  if next == tokens.size or not is_linked(tokens, first.end) { return none }

  // With no word to end it, the second half is as long as the first, apart from the millions in
  // "E 345 678 N 5 812 345".
  has_millions = first.numbers == 2 and tokens.get(after_name(tokens, next))?.figure_count() == 1
  most = if first.is_named_first and not has_millions { first.numbers } else { most_numbers }
  second = try half_at(tokens, next, most)
  are_halves = first.axis != second.axis
    and first.is_named_first == second.is_named_first
    and first.numbers <= second.numbers
    and tokens[start..second.end].sum(token => token.figure_count()) >= fewest_figures
  if not are_halves or any at in start + 1..second.end { is_break(tokens, at) } { return none }
  second.end
}

fn half_at(tokens: [Token], start: Size, most: Int) -> Half? {
  name = axis_before(tokens[start].key)
  var at = if name is none { start } else { after_name(tokens, start) }, numbers = 0
  while numbers < most and at < tokens.size and tokens[at].is_digits() {
    if numbers > 0 and starts_clause(tokens, at) { break }
    at = number_end(tokens, at)
    numbers += 1
    if at < tokens.size and is_angle_unit(tokens[at]) { at += 1 }
  }

  if numbers == 0 { return none }
  compass = if at < tokens.size and not starts_clause(tokens, at) {
    axis_after(tokens[at])
  } else {
    none
  }

  axis = try (name else compass)
  Half {
    axis,
    is_named_first: name is not none,
    numbers,
    end: if compass == axis { at + 1 } else { at },
  }
}

// A name may have "is" after it, as in "lat is -37.81".
fn after_name(tokens: [Token], name: Size) -> Size {
  if tokens.get(name + 1)?.key == "is" { name + 2 } else { name + 1 }
}

// Some keyboards give º for °.
fn is_angle_unit(token: Token) -> Bool {
  token.text == "\u{ba}" or token.key is "degrees" | "deg" | "minutes" | "min" | "seconds" | "sec"
}

// Any punctuation may come between the halves, except the end of a sentence.
pub fn is_linked(tokens: [Token], at: Size) -> Bool {
  require 0 < at < tokens.size

  can_continue_name(tokens, at) or tokens[at].before.bytes.any(byte => byte is ',' | ':' | ';')
}
