// The words that a brigade says for letters and digits.
import ./english { Digit }

// The last ten are for the digits.
pub type Alphabet { words: List<Text> } where words.size == 36
pub Alphabet is Equal

const symbols = "abcdefghijklmnopqrstuvwxyz0123456789"

const standard_letters: List<Text> = [
  "Alpha", "Bravo", "Charlie", "Delta", "Echo", "Foxtrot", "Golf", "Hotel", "India", "Juliet",
  "Kilo", "Lima", "Mike", "November", "Oscar", "Papa", "Quebec", "Romeo", "Sierra", "Tango",
  "Uniform", "Victor", "Whiskey", "X-ray", "Yankee", "Zulu",
]

pub fn Alphabet.standard() -> Alphabet {
  Alphabet { words: standard_letters + english.digit_names }
}

fn position_of(symbol: Char) -> Size? { symbols.find(try u8.of(Int(symbol.lower_ascii()))) }

// Returns false, and changes nothing, unless the symbol is a letter from A to Z or a digit.
pub fn Alphabet.set(edit self, symbol: Char, word: Str) -> Bool {
  position = position_of(symbol) else return false
  @words[position] = word
  true
}

pub fn Alphabet.digit(self, digit: Digit) -> Text { @words[26 + digit] }

// A letter that the alphabet has no word for is left as it is.
pub fn Alphabet.word_for(self, symbol: Char) -> Text {
  @words[position_of(symbol) else return "{symbol}"]
}

// Whether a listener couldn't tell which symbol this word stands for.
pub fn Alphabet.is_ambiguous(self, word: Str) -> Bool {
  @words.count(other => other.equals_no_case_ascii(word)) > 1
}
