// Finds a message's map references, and settles which count where they overlap. Where figures could
// be one reference or two numbers, they're taken as a reference, since a pause inside one does more
// harm.
import ./details { Detail, cuts_detail, have_no_breaks, is_in_detail }
import ./grids { announced_end, bare_pair_end, is_announced, is_square, starts_code }
import ./numbers { are_unbroken, has_minus, is_time }
import ./positions { Position, degrees_end, is_decimal_position, latitude_after, named_position_at }
import ./reference_words { is_zone, usual_figures }
import ./tokens { Token }

// Whether each latitude is in one detail with its longitude.
pub spec fn has_positions(details: [Detail], tokens: [Token]) -> Bool {
  every start in 0..tokens.size {
    if is_decimal_position(tokens, start) {
      any detail in details {
        detail.kind is :map_reference and detail.start == start and detail.end >= start + 4
      }
    }
  }
}

// `listed` has the names that are typed as they're listed, and `call_signs` has the other call
// signs.
pub fn find_map_references(
  tokens: [Token],
  listed: [Detail],
  call_signs: [Detail],
) -> List<Detail> {
  claim has_positions(result, tokens) and have_no_breaks(result, tokens)
  claim every detail in result { detail.kind is :map_reference }

  false_starts = numbers_before_positions(tokens, listed + call_signs)
  named = named_positions(tokens, false_starts)
  named
    + grids_and_degrees(tokens, listed + named, false_starts)
    + reversed_positions(tokens, named)
}

// Returns where each whole number or time starts that only seems to have a position's first letter,
// as the 1 does in "Tanker 1 S37 48.816 E144 57.786". `names` has the roads and call signs.
fn numbers_before_positions(tokens: [Token], names: [Detail]) -> List<Size> {
  var found = List<Size>()
  for start, token in tokens {
    end = start + if is_time(tokens, start) { 2 } else { 1 }
    next = tokens.get(end) else continue
    if not token.is_digits()
        or next.is_digits()
        or named_position_at(tokens, end)?.is_likely != true {
      continue
    }

    could_belong =
      named_position_at(tokens, start)?.is_likely == true or is_zone(token) and next.key == "e"
    if not could_belong or cuts_detail(names, start) { found.push(start) }
  }

  found
}

// Finds the positions whose halves say which way they run.
fn named_positions(tokens: [Token], false_starts: [Size]) -> List<Detail> {
  claim have_no_breaks(result, tokens)

  var found = List<Detail>(), last = Position { end: 0, is_likely: false }
  for start in 0..tokens.size {
    if false_starts.has(start) { continue }
    position = named_position_at(tokens, start) else continue

    // "E 456 N 450" isn't another one in "123 E 456 N 450 sheep". But "7.5 S 37.81 E" mustn't
    // hide the real one in "7.5 S 37.81 E 144.96".
    // Nor may "123456 E 345678 N" hide the one that ends in a northing such as 5812345.
    has_northing = position.is_likely and tokens[position.end - 1].figure_count() > usual_figures
    if start < last.end and (last.is_likely or not position.is_likely) and not has_northing {
      continue
    }

    found.push(Detail { kind: :map_reference, start, end: position.end })
    last = position
  }

  found
}

// `settled` has the details whose later figures can't start one.
fn grids_and_degrees(tokens: [Token], settled: [Detail], false_starts: [Size]) -> List<Detail> {
  claim has_positions(result, tokens) and have_no_breaks(result, tokens)

  var found = List<Detail>(), announced_until = 0
  for start, token in tokens {
    // A latitude and its longitude stay together, whatever else the latitude could belong to.
    if degrees_end(tokens, start) is some(end) {
      found.push(Detail { kind: :map_reference, start, end })
      continue
    }

    // The 331 in "Helitak 331 123 456" is spoken for.
    if token.is_digits() and cuts_detail(settled, start) { continue }
    if false_starts.has(start) { continue }

    // So is the 12 in "Melway 45 K12 A123BC", but the 45 in "grid 1234 45 K12" could be a page.
    if token.is_digits()
        and start + 1 == announced_until
        and starts_code(tokens, start + 1)
        and not (token.text.size <= 2 and is_square(tokens, start + 1)) {
      continue
    }

    // Nor is "456 400" a pair in "grid 123 456 400 sheep". But in a bare "100 123 456", either pair
    // could be the reference, so both count. So does an easting in metres with its northing.
    has_cue = is_announced(tokens, start)
    could_start = has_cue or start >= announced_until or token.figure_count() >= usual_figures
    if could_start and reference_end(tokens, start) is some(end) {
      found.push(Detail { kind: :map_reference, start, end })
      if has_cue { announced_until = max(announced_until, end) }
    }
  }

  found
}

// Returns the position after the map reference that starts at `start`, if one does.
fn reference_end(tokens: [Token], start: Size) -> Size? {
  require start < tokens.size
  claim if result is some(end) { are_unbroken(tokens, start, end) }

  if degrees_end(tokens, start) is some(end) { return end }
  if is_announced(tokens, start) { return announced_end(tokens, start) }

  bare_pair_end(tokens, start)
}

// Finds the positions that start with a longitude, which mustn't be part of one in `named`.
fn reversed_positions(tokens: [Token], named: [Detail]) -> List<Detail> {
  claim have_no_breaks(result, tokens)

  var found = List<Detail>(), usual: Detail? = none
  for start in 0..tokens.size {
    if found.last() is some(last) and start < last.end { continue }
    if degrees_end(tokens, start) is some(end) {
      usual = Detail { kind: :map_reference, start, end }
    }

    (middle, end) = latitude_after(tokens, start) else continue

    // "144.96, -37.82" isn't a third one in "-37.81, 144.96, -37.82, 144.97".
    is_between = usual is some(first)
      and first.has(start)
      and degrees_end(tokens, middle) is not none
      and has_minus(tokens, first.start) == has_minus(tokens, middle)
    if not is_between and not is_in_detail(named, start) {
      found.push(Detail { kind: :map_reference, start, end })
    }
  }

  found
}
