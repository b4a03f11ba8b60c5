// What the editor offers to do about a warning, and the lines that it adds if that's accepted.
import text_search
import ./alphabet { Alphabet }
import ./details { Detail, cuts_detail, is_in_detail }
import ./english
import ./pauses { most_to_copy, separates_numbers }
import ./tokens { Token, plain_form }
import ./vocabulary { keys_of }
import ./warnings { Warning }

pub type Offer =
  | spell(positions: List<Size>)  // these tokens
  | say_again  // Spelling can't tell Pumper 5 from Pumper 9, or Bell Road from Bell Street.
  | already_paused  // It's only risky as one phrase, and a pause breaks that up.

pub fn offer_for(warning: Warning, tokens: [Token], details: [Detail]) -> Offer {
  claim if result is :spell(positions) {
    not positions.is_empty()
      and every at in positions { warning.span.start <= at < warning.span.end }
  }

  (start, end) = (warning.span.start, warning.span.end)
  if any at in start + 1..end { separates_numbers(tokens, details, at) } { return :already_paused }

  var positions = List<Size>()
  for at in start..end {
    token = tokens[at]
    is_shared = warning.heard_as.all(rival => rival.tokens.any(other => other.key == token.key))
    is_type = at > start and english.is_road_type(token.key) and not is_in_name(details, at)
    if token.figure_count() == 0 and not is_shared and not is_type { positions.push(at) }
  }

  if positions.is_empty() { :say_again } else { :spell(positions) }
}

// Whether it's a word of the name itself, as Grove is in Old Grove Road.
fn is_in_name(details: [Detail], at: Size) -> Bool {
  is_in_detail(details, at, [:call_sign]) or cuts_detail(details, at + 1, [:road])
}

// Identifies the risky phrase, so that one choice covers it in every message.
pub fn phrase_key(warning: Warning, tokens: [Token]) -> Text {
  keys_of(tokens[warning.span.start..warning.span.end]).join(" ")
}

// Whether the lines, read one after another, are "I spell", the word, and then the brigade's name
// for each of its letters in order. It says nothing of a word that has accents.
pub spec fn spells(lines: [Text], word: Str, alphabet: Alphabet) -> Bool {
  not is_unaccented(word)
    or spaced(lines)
      == " I spell ".bytes
        + word.bytes
        + ":".bytes
        + word.bytes.flat_map(byte => " ".bytes + name_for(byte, alphabet))
}

spec fn is_unaccented(word: Str) -> Bool {
  every byte in word.bytes { byte is 'a'..='z' | 'A'..='Z' | '0'..='9' | '\'' }
}

spec fn name_for(byte: u8, alphabet: Alphabet) -> [u8] {
  if byte == '\'' { "apostrophe".bytes } else { alphabet.name(byte) }
}

spec fn spaced(texts: [Text]) -> [u8] { texts.flat_map(text => " ".bytes + text.bytes) }

// Returns the lines that spell a word. A long one is given in groups, unless it's part of a call
// sign.
pub fn spelling(word: Str, alphabet: Alphabet, is_call_sign: Bool) -> List<Text> {
  claim spells(result, word, alphabet)
  claim if is_call_sign { result.size == 1 }

  names = names_in(word, alphabet)
  heading = "I spell {word}:"
  if names.size <= most_to_copy or is_call_sign { return [on_one_line([heading] + names)] }

  group_size = names.size.ceil_div(names.size.ceil_div(most_to_copy))
  var lines: List<Text> = [heading], start = 0
  while start < names.size {
    invariant spaced(lines) == " I spell ".bytes + word.bytes + ":".bytes + spaced(names[..start])

    end = min(start + group_size, names.size)
    lines.push(on_one_line(names[start..end]))
    start = end
  }

  lines
}

fn on_one_line(words: [Text]) -> Text {
  require not words.is_empty()
  claim " ".bytes + result.bytes == spaced(words)

  var line = words[0]
  for at in 1..words.size { line.add(" {words[at]}") }

  line
}

fn names_in(word: Str, alphabet: Alphabet) -> List<Text> {
  claim if is_unaccented(word) {
    spaced(result) == word.bytes.flat_map(byte => " ".bytes + name_for(byte, alphabet))
  }

  if word.is_ascii() { return word.bytes.map(byte => name_of(Char(byte), alphabet)) }
  word.char_list().flat_map(without_accent).map(char => name_of(char, alphabet))
}

// Folding takes the stroke off ø and ł too, and makes two letters of æ and ß.
fn without_accent(char: Char) -> List<Char> {
  if char is '\'' | '’' { ['\''] } else { text_search.fold(plain_form("{char}")).char_list() }
}

fn name_of(char: Char, alphabet: Alphabet) -> Text {
  match char {
    '\'' => "apostrophe"
    '-' => "hyphen"
    else => alphabet.word_for(char)
  }
}

// A warning, and what's offered for it.
pub data Risk { warning: Warning, key: Text, offer: Offer, is_accepted: Bool }

pub fn Risk.is_open(self) -> Bool { not @is_accepted and @offer is not :already_paused }
