// The spoken version of one message.
import ./alphabet { Alphabet }
import ./details { Detail, find_details, merged }
import ./pauses { Span, cut_into_pieces, separates_numbers }
import ./speech { Said, say, to_text }
import ./tokens { Token, is_stop, starts_clause, tokenize }
import ./vocabulary { Vocabulary }
import ./warnings { Warning, find_warnings }

// What's said between two pauses.
pub data Piece { span: Span, said: List<Said> }

pub data Reading {
  tokens: List<Token>,
  details: List<Detail>,
  warnings: List<Warning>,
  pieces: List<Piece>,
}

pub fn Reading.of(message: Str, vocabulary: Vocabulary) -> Reading {
  tokens = tokenize(message)
  details = find_details(tokens, vocabulary.brigade.words)
  warnings = find_warnings(tokens, details, vocabulary)
  pieces = cut_into_pieces(tokens, details, []).map(span => {
    Piece { span, said: say(tokens, details, span.start, span.end) }
  })

  Reading { tokens, details, warnings, pieces }
}

// The reader pauses after each of these.
pub fn Reading.lines(self, alphabet: Alphabet) -> List<Text> {
  @pieces.map(piece => to_text(piece.said, alphabet))
}

// Returns each pair of neighbours that a pause keeps from running together, as in "2 / 4000".
pub fn Reading.separations(self) -> List<Text> {
  @pieces.filter_map(piece => {
    at = piece.span.start
    if at == 0 or not separates_numbers(@tokens, @details, at) or starts_clause(@tokens, at) {
      return none
    }

    "{@tokens[at - 1].text} / {@tokens[at].text}"
  })
}

// Returns the details that the listener should repeat, in order, and each only once.
pub fn Reading.read_back(self, alphabet: Alphabet) -> List<Text> {
  var items = List<Text>()
  for detail in merged(@details) {
    items.push_unique(to_text(@say_alone(detail.start, detail.end), alphabet))
  }

  items
}

// Says part of the message, without the punctuation of the sentence around it.
fn Reading.say_alone(self, start: Size, end: Size) -> List<Said> {
  var said = say(@tokens, @details, start, end)
  said.retain(each => each is not :extra(:opening('"' | '“' | '\'' | '‘' | '(')))
  while said.last() is some(:extra(:closing(sign))) and is_punctuation(sign) { _ = said.pop() }
  said
}

fn is_punctuation(sign: Char) -> Bool {
  is_stop(sign) or sign is '"' | '”' | '\'' | '’' | ')' | '-' | '–'
}
