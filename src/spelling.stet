// Spells a word in the brigade's alphabet, for an offer or for a mark.
import text_search
import ./alphabet { Alphabet }
import ./pauses { most_to_copy }
import ./tokens { plain_form }

// Whether the lines, read one after another, are "I spell", the word, and then the brigade's name
// for each of its letters in order. It says nothing of a word that has accents.
pub spec fn spells(lines: [Text], word: Str, alphabet: Alphabet) -> Bool {
  not is_unaccented(word)
    or spaced(lines)
      == " I spell ".bytes
        + word.bytes
        + ":".bytes
        + word.bytes.flat_map(byte => " ".bytes + name_for(byte, alphabet))
}

spec fn is_unaccented(word: Str) -> Bool {
  every byte in word.bytes { byte is 'a'..='z' | 'A'..='Z' | '0'..='9' | '\'' }
}

spec fn name_for(byte: u8, alphabet: Alphabet) -> [u8] {
  if byte == '\'' { "apostrophe".bytes } else { alphabet.name(byte) }
}

spec fn spaced(texts: [Text]) -> [u8] { texts.flat_map(text => " ".bytes + text.bytes) }

// Returns the lines that spell a word. A long one is given in groups, unless it's part of a call
// sign.
pub fn spelling(word: Str, alphabet: Alphabet, is_call_sign: Bool) -> List<Text> {
  claim spells(result, word, alphabet)
  claim if is_call_sign { result.size == 1 }

  names = names_in(word, alphabet)
  heading = "I spell {word}:"
  if names.size <= most_to_copy or is_call_sign { return [on_one_line([heading] + names)] }

  group_size = names.size.ceil_div(names.size.ceil_div(most_to_copy))
  var lines: List<Text> = [heading], start = 0
  while start < names.size {
    invariant spaced(lines) == " I spell ".bytes + word.bytes + ":".bytes + spaced(names[..start])

    end = min(start + group_size, names.size)
    lines.push(on_one_line(names[start..end]))
    start = end
  }

  lines
}

fn on_one_line(words: [Text]) -> Text {
  require not words.is_empty()
  claim " ".bytes + result.bytes == spaced(words)

  var line = words[0]
  for at in 1..words.size { line.add(" {words[at]}") }

  line
}

fn names_in(word: Str, alphabet: Alphabet) -> List<Text> {
  claim if is_unaccented(word) {
    spaced(result) == word.bytes.flat_map(byte => " ".bytes + name_for(byte, alphabet))
  }

  if word.is_ascii() {
    return word.bytes.map(byte => name_of_symbol(Char(byte), alphabet))
  }

  word.char_list().flat_map(without_accent).map(char => name_of_symbol(char, alphabet))
}

// Folding takes the stroke off ø and ł too, and makes two letters of æ and ß.
fn without_accent(char: Char) -> List<Char> {
  if char is '\'' | '’' { ['\''] } else { text_search.fold(plain_form("{char}")).char_list() }
}

fn name_of_symbol(char: Char, alphabet: Alphabet) -> Text {
  match char {
    '\'' => "apostrophe"
    '-' => "hyphen"
    else => alphabet.word_for(char)
  }
}
