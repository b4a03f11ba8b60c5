// A line break ends a sentence, unless it's in a call sign or a map reference, as it may be in a
// wrapped email. Those breaks are made into spaces before the message is read.
import ./expansion { expand, typed_extent }
import ./listed_names { standard_words_end }
import ./recognition { find_details }
import ./tokens { tokenize }
import ./vocabulary { Vocabulary }

// Whether the texts are the same, byte for byte, but for line breaks and spaces.
pub spec fn differ_only_in_wrapping(first: Str, second: Str) -> Bool {
  on_one_line(first.bytes) == on_one_line(second.bytes)
}

spec fn on_one_line(bytes: [u8]) -> [u8] {
  bytes.map(byte => if byte == '\n' { u8(' ') } else { byte })
}

pub fn unwrap_details(message: Str, vocabulary: Vocabulary) -> Text {
  claim differ_only_in_wrapping(result, message)

  var text = unwrap_some(message, line_breaks_in(message), vocabulary)

  // One break can hide what another is in. "Yea Pumper 2" is only a call sign while a break still
  // ends its clause. So each that's left is also tried with its neighbours as they are.
  left = line_breaks_in(text)
  if left.size < 2 { return text }
  for parity in 0..2 {
    text = unwrap_some(text, left.chunks(2).filter_map(pair => pair.get(parity)), vocabulary)
  }

  text
}

fn line_breaks_in(text: Str) -> List<Size> {
  var offsets = List<Size>()
  for offset, byte in text.bytes {
    if byte == '\n' { offsets.push(offset) }
  }

  offsets
}

// Tries spaces for the line breaks at these offsets, and keeps those that are then in a call sign
// or a map reference.
fn unwrap_some(message: Str, offsets: [Size], vocabulary: Vocabulary) -> Text {
  claim differ_only_in_wrapping(result, message)

  if offsets.is_empty() { return message }
  trial = expand(with_spaces_at(message, offsets), vocabulary)
  tokens = tokenize(trial.text, vocabulary.brigade.alphabet, vocabulary.owners)
  details = find_details(tokens, vocabulary.brigade.words)
  swaps = trial.swaps()
  starts = tokens.map(token => typed_extent(token.extent(), swaps).start)
  line_starts =
    line_breaks_in(message).map(offset => starts.partition_point(start => start < offset))

  with_spaces_at(message, offsets.filter(offset => {
    at = starts.partition_point(start => start < offset)
    details.any(
      detail => detail.is_split_at(at) and match detail.kind {
        :call_sign | :unnumbered | :map_reference => true
        // Standard words that start a line are no part of a call sign, as at the start of a
        // sentence.
        :leading_name => not (line_starts.has(detail.start)
          and at <= standard_words_end(tokens, detail.start, vocabulary.brigade.words))
        :name | :road | :number | :code | :bracketed => false
      }
    )
  }))
}

fn with_spaces_at(message: Str, offsets: [Size]) -> Text {
  claim differ_only_in_wrapping(result, message)

  var text = "", rest = message
  while rest.find('\n') is some(end) {
    text.add(rest[..end])
    text.push(if offsets.has(text.size) { ' ' } else { '\n' })
    rest = rest[end + 1..]
  }

  text + rest
}
