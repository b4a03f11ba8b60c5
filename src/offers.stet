// What the editor offers to do about a warning, and the lines that it adds if that's accepted.
import ./alphabet { Alphabet }
import ./details { Detail }
import ./english
import ./pauses { most_to_copy, separates_numbers }
import ./tokens { Token, plain_form }
import ./vocabulary { keys_of }
import ./warnings { Warning }

pub type Offer =
  | spell(positions: List<Size>)  // these tokens
  | say_again  // Spelling can't tell Pumper 5 from Pumper 9, or Bell Road from Bell Street.
  | already_paused  // It's only risky as one phrase, and a pause breaks that up.

pub fn offer_for(warning: Warning, tokens: [Token], details: [Detail]) -> Offer {
  (start, end) = (warning.span.start, warning.span.end)
  if any at in start + 1..end { separates_numbers(tokens, details, at) } { return :already_paused }

  var positions = List<Size>()
  for at in start..end {
    token = tokens[at]
    is_shared = warning.heard_as.all(rival => rival.tokens.any(other => other.key == token.key))
    is_type = at > start and english.is_road_type(token.key)
    if token.figure_count() == 0 and not is_shared and not is_type { positions.push(at) }
  }

  if positions.is_empty() { :say_again } else { :spell(positions) }
}

// Identifies the risky phrase, so that one choice covers it in every message.
pub fn phrase_key(warning: Warning, tokens: [Token]) -> Text {
  keys_of(tokens[warning.span.start..warning.span.end]).join(" ")
}

// Returns the lines that spell a word. A long one is given in groups, unless it's part of a call
// sign.
pub fn spelling(word: Str, alphabet: Alphabet, is_call_sign: Bool) -> List<Text> {
  letters = word.char_list().flat_map(char => names_of(char, alphabet))
  if letters.size <= most_to_copy or is_call_sign { return ["I spell {word}: {letters.join(" ")}"] }

  group_count = letters.size.ceil_div(most_to_copy)
  var lines: List<Text> = ["I spell {word}:"]
  for group in letters.chunks(letters.size.ceil_div(group_count)) { lines.push(group.join(" ")) }
  lines
}

fn names_of(char: Char, alphabet: Alphabet) -> List<Text> {
  if char is '\'' | '’' { return ["apostrophe"] }
  plain_form("{char}").char_list().map(letter => alphabet.word_for(letter))
}
