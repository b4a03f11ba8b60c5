// A line break ends a sentence, unless it's in a call sign or a map reference, as it may be in a
// wrapped email. Those breaks are made into spaces before the message is read.
import ./expansion { expand }
import ./listed_names { standard_words_end }
import ./rewrites { Rewrite, Stretch, all_typed, unchanged }
import ./vocabulary { Vocabulary }

// Whether it's the whole message, in order, with nothing changed but line breaks into spaces.
pub spec fn is_unwrapping_of(unwrapped: Rewrite, message: Str) -> Bool {
  unwrapped.is_from(message) and every stretch in unwrapped.stretches { only_loses_break(stretch) }
}

spec fn only_loses_break(stretch: Stretch) -> Bool {
  stretch.read == stretch.typed or stretch.typed == "\n" and stretch.read == " "
}

pub fn unwrap_details(message: Str, vocabulary: Vocabulary) -> Rewrite {
  claim is_unwrapping_of(result, message)

  var inside = breaks_in_details(message, line_breaks_in(message), vocabulary)

  // One break can hide what another is in. "Yea Pumper 2" is only a call sign while a break still
  // ends its clause. So each that's left is also tried with its neighbours as they are.
  left = line_breaks_in(message).filter(offset => not inside.has(offset))
  if left.size >= 2 {
    for parity in 0..2 {
      tried = left.chunks(2).filter_map(pair => pair.get(parity))
      inside += breaks_in_details(with_spaces_at(message, inside).text, tried, vocabulary)
    }
  }

  with_spaces_at(message, inside)
}

fn line_breaks_in(text: Str) -> List<Size> {
  var offsets = List<Size>()
  for offset, byte in text.bytes {
    if byte == '\n' { offsets.push(offset) }
  }

  offsets
}

// Tries spaces for the line breaks at these offsets, and returns those that are then in a call sign
// or a map reference.
fn breaks_in_details(message: Str, offsets: [Size], vocabulary: Vocabulary) -> List<Size> {
  if offsets.is_empty() { return [] }
  trial = expand(with_spaces_at(message, offsets).text, vocabulary)
  line_starts = line_breaks_in(message).map(offset => trial.token_from(offset))
  offsets.filter(offset => {
    at = trial.token_from(offset)
    trial.details.any(
      detail => detail.is_split_at(at) and match detail.kind {
        :call_sign | :unnumbered | :map_reference => true
        // Standard words that start a line are no part of a call sign, as at the start of a
        // sentence.
        :leading_name => not line_starts.has(detail.start)
          or at > standard_words_end(trial.tokens, detail.start, vocabulary.brigade.words)
        :name | :road | :number | :code | :bracketed => false
      }
    )
  })
}

fn with_spaces_at(message: Str, offsets: [Size]) -> Rewrite {
  claim is_unwrapping_of(result, message)

  var stretches = List<Stretch>(), rest = message
  while rest.find('\n') is some(end) {
    offset = message.size - rest.size + end
    stretches.push(unchanged(rest[..end]))
    stretches.push(Stretch { typed: "\n", read: if offsets.has(offset) { " " } else { "\n" } })
    rest = rest[end + 1..]
  }

  stretches.push(unchanged(rest))
  Rewrite.of(stretches)
}
