// A bar, |, asks for a pause. For everything else it's a space, so it's taken out before the
// message is read.
import ./expansion { Expansion, Stretch, joined_up, unchanged }

const space = ascii_set(" ")
const space_or_bar = ascii_set(" |")

// Some things are only recognized with a single space in them, as "ABC 123" is. So a run of bars
// and the spaces around it become just one.
pub fn take_out_bars(message: Str) -> Expansion {
  var stretches = List<Stretch>(), rest = message
  while rest.find('|') is some(bar) {
    start = rest[..bar].trim_end_chars(space).size
    end = rest.bytes.skip(bar, space_or_bar)
    stretches.push(unchanged(rest[..start]))
    stretches.push(Stretch { typed: rest[start..end], read: " " })
    rest = rest[end..]
  }

  stretches.push(unchanged(rest))
  joined_up(stretches)
}
