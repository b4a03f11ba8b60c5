// The words that the writer has chosen to have spelled.
import unicode
import ./details { Detail }
import ./speech { is_said_singly }
import ./tokens { Token, without_possessive }

// Identifies a word whatever its capitals, so that one mark covers it in every message. Unlike a
// token's key, this keeps "Rd" apart from "Road" and "Zoë" from "Zoe", as they're spelled apart.
pub fn mark_for(token: Token) -> Text {
  unicode.name_key(without_possessive(token.text).replace("’", "'"))
}

// Figures aren't words, and nor are the letters that are said in the alphabet anyway.
pub fn is_word(tokens: [Token], details: [Detail], at: Size) -> Bool {
  require at < tokens.size

  not tokens[at].starts_with_digit()
    and tokens[at].text.chars.any(unicode.is_letter)
    and not is_said_singly(tokens, details, at)
}

// Returns the position of each word that's marked.
pub fn find_marked(tokens: [Token], details: [Detail], marks: [Text]) -> List<Size> {
  claim every at in result { at < tokens.size }
  claim every at, token in tokens {
    result.has(at) == (marks.has(mark_for(token)) and is_word(tokens, details, at))
  }

  var found = List<Size>()
  if marks.is_empty() { return found }
  for at, token in tokens {
    if marks.has(mark_for(token)) and is_word(tokens, details, at) { found.push(at) }
  }

  found
}

// A word that can be marked, as it's first typed.
pub data Choice { text: Text, mark: Text }

// Returns a message's words, once each and in order.
pub fn choices_in(tokens: [Token], details: [Detail]) -> List<Choice> {
  var choices = List<Choice>(), seen = Set<Text>()
  for at, token in tokens {
    mark = mark_for(token)
    if is_word(tokens, details, at) and seen.add(mark) {
      choices.push(Choice { text: token.text, mark })
    }
  }

  choices
}
