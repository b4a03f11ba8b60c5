// A bar, |, asks for a pause. For everything else it's a space, so it's taken out before the
// message is read.
import ./expansion { Expansion, Stretch, joined_up, typed_extent, unchanged }
import ./tokens { Token }

const space = ascii_set(" ")
const space_or_bar = ascii_set(" |")

// Some things are only recognized with a single space in them, as "ABC 123" is. So a run of bars
// and the spaces around it become just one.
pub fn take_out_bars(message: Str) -> Expansion {
  var stretches = List<Stretch>(), rest = message
  while rest.find('|') is some(bar) {
    start = rest[..bar].trim_end_chars(space).size
    end = rest.bytes.skip(bar, space_or_bar)
    stretches.push(unchanged(rest[..start]))
    stretches.push(Stretch { typed: rest[start..end], read: " " })
    rest = rest[end..]
  }

  stretches.push(unchanged(rest))
  joined_up(stretches)
}

// Returns the position of each token that has a bar before it. `expansion` is of the text without
// the bars, and the tokens are its own.
pub fn find_bars(without_bars: Expansion, expansion: Expansion, tokens: [Token]) -> List<Size> {
  swaps = expansion.swaps()
  outside_brackets(without_bars).map(offset => {
    tokens.partition_point(token => typed_extent(token.extent(), swaps).start < offset)
  })
}

// Returns the offset of each space that was a bar, unless a pair of square brackets holds it.
fn outside_brackets(without_bars: Expansion) -> List<Size> {
  var found = List<Size>(), found_before_opening = List<Size>(), offset = 0
  for stretch in without_bars.stretches {
    if stretch.read != stretch.typed { found.push(offset) }
    for byte in stretch.read.bytes {
      if byte == '[' { found_before_opening.push(found.size) }
      if byte == ']' and found_before_opening.pop() is some(count) { found.truncate(count) }
    }

    offset += stretch.read.size
  }

  found
}
