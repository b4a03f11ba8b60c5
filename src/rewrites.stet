// A message is rewritten before it's read, for its bars, its line breaks and its short forms. Each
// rewrite keeps what was typed, so that a word can be traced back to there.
import ./tokens { Extent }

// Part of a message, and what's read in its place.
pub data Stretch { typed: Text, read: Text }

pub fn unchanged(text: Str) -> Stretch { Stretch { typed: text, read: text } }

pub data Rewrite { stretches: List<Stretch>, text: Text }

pub spec fn Rewrite.is_from(self, message: Str) -> Bool {
  all_typed(@stretches) == message.bytes and all_read(@stretches) == @text.bytes
}

pub spec fn all_typed(stretches: [Stretch]) -> [u8] { stretches.flat_map(each => each.typed.bytes) }

pub spec fn all_read(stretches: [Stretch]) -> [u8] { stretches.flat_map(each => each.read.bytes) }

pub fn Rewrite.of(take stretches: List<Stretch>) -> Rewrite {
  claim result.stretches == old stretches and all_read(result.stretches) == result.text.bytes

  var text = ""
  for stretch in stretches { text.add(stretch.read) }
  Rewrite { stretches, text }
}

// Where something that was replaced is in the message, and where its replacement is in the text
// that's read.
pub data Swap { typed: Extent, read: Extent }

pub fn Rewrite.swaps(self) -> List<Swap> {
  var swaps = List<Swap>(), typed = 0, read = 0
  for stretch in @stretches {
    if stretch.read != stretch.typed {
      swaps.push(Swap {
        typed: Extent { start: typed, end: typed + stretch.typed.size },
        read: Extent { start: read, end: read + stretch.read.size },
      })
    }

    typed += stretch.typed.size
    read += stretch.read.size
  }

  swaps
}

// Returns where each of these words of the text was typed. For a word of a full form, that's where
// its short form is.
pub fn Rewrite.trace_back(self, words: [Extent]) -> List<Extent> {
  swaps = @swaps()
  words.map(word => {
    swap =
      swaps.get(swaps.partition_point(each => each.read.start <= word.start) - 1) else return word
    if word.start < swap.read.end { return swap.typed }
    shift = swap.typed.end - swap.read.end
    Extent { start: word.start + shift, end: word.end + shift }
  })
}
