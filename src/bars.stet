// A bar, |, asks for a pause. For everything else it's a space, so it's taken out before the
// message is read.
import unicode
import ./details { Detail, follows_detail }
import ./recognition { Recognition }
import ./rewrites { Rewrite, Stretch, all_read, all_typed, unchanged }
import ./speech { Extra, closing_signs, lead_out, name_of }
import ./tokens { Token, is_stop, leading_signs }

// `at` is the position of the token after the bar, and `signs` is what's typed between the two.
pub data Bar { at: Size, signs: Text }

pub fn has_bar_before(bars: [Bar], at: Size) -> Bool { bars.any(bar => bar.at == at) }

const space = ascii_set(" ")
const space_or_bar = ascii_set(" |")

// Whether it's the whole message, in order, with no bar left and nothing changed but bars and the
// spaces around them.
pub spec fn has_bars_out(without_bars: Rewrite, message: Str) -> Bool {
  without_bars.is_from(message)
    and not without_bars.text.has('|')
    and every stretch in without_bars.stretches { only_loses_bars(stretch) }
}

spec fn is_unchanged(without_bars: Rewrite) -> Bool {
  every stretch in without_bars.stretches { stretch.read == stretch.typed }
}

spec fn only_loses_bars(stretch: Stretch) -> Bool {
  if not stretch.typed.has('|') { return stretch.read == stretch.typed }
  stretch.read == " " and every byte in stretch.typed.bytes { byte is ' ' | '|' }
}

// Some things are only recognized with a single space in them, as "ABC 123" is. So a run of bars
// and the spaces around it become just one.
pub fn take_out_bars(message: Str) -> Rewrite {
  claim has_bars_out(result, message)
  claim if not message.has('|') { result.text == message and is_unchanged(result) }

  var stretches = List<Stretch>(), rest = message
  while rest.find('|') is some(bar) {
    invariant all_typed(stretches) + rest.bytes == message.bytes
    invariant not all_read(stretches).has('|')
    invariant every stretch in stretches { only_loses_bars(stretch) }

    start = rest[..bar].trim_end_chars(space).size
    end = rest.bytes.skip(bar, space_or_bar)
    stretches.push(unchanged(rest[..start]))
    stretches.push(Stretch { typed: rest[start..end], read: " " })
    rest = rest[end..]
  }

  stretches.push(unchanged(rest))
  Rewrite.of(stretches)
}

// Leaves out the bars in square brackets. `found` is of the text without the bars, whose offsets
// stay the same when a line break becomes a space.
pub fn find_bars(without_bars: Rewrite, found: Recognition) -> List<Bar> {
  claim if is_unchanged(without_bars) { result.is_empty() }

  outside_brackets(without_bars).map(offset => Bar {
    at: found.token_from(offset),
    signs: leading_signs(without_bars.text[offset..]),
  })
}

// Returns the offset of each space that was a bar, unless a pair of square brackets holds it.
fn outside_brackets(without_bars: Rewrite) -> List<Size> {
  claim if is_unchanged(without_bars) { result.is_empty() }

  var found = List<Size>(), found_before_opening = List<Size>(), offset = 0
  for stretch in without_bars.stretches {
    if stretch.read != stretch.typed { found.push(offset) }
    for byte in stretch.read.bytes {
      if byte == '[' { found_before_opening.push(found.size) }
      if byte == ']' and found_before_opening.pop() is some(count) { found.truncate(count) }
    }

    offset += stretch.read.size
  }

  found
}

// A sign with a space after it is said with the word before it, but the & in "Smith | & Jones" has
// to wait for the pause. These are the signs that do. They start the next piece, unless there's a
// pause after them too.
pub data LateSigns { extras: List<Extra> = [], stand_alone: Bool = false }

// Returns those for the piece that ends at `end`.
pub fn late_signs(tokens: [Token], details: [Detail], bars: [Bar], end: Size) -> LateSigns {
  bar = bars.first_where(each => each.at == end) else return LateSigns {}
  is_last = end == tokens.size
  closing = if is_last {
    bar.signs[..]
  } else {
    unicode.split_suffix_where(bar.signs, sign => not sign.is_space()).0
  }

  signs = unicode.split_prefix_where(closing, sign => name_of(sign) is none).1
  if signs.starts_with("°") and follows_detail(details, end, [:map_reference]) {
    return LateSigns {}
  }

  LateSigns {
    extras: lead_out(tokens, details, end - 1).last_items(closing_signs(signs).size),
    stand_alone: is_last or signs.chars.any(is_stop) or bars.count(each => each.at == end) > 1,
  }
}
