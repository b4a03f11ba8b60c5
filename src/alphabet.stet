// The words that a brigade says for letters and digits.
import ./english { Digit }

// The last ten are for the digits.
pub type Alphabet { words: List<Text> } where words.size == 36
pub Alphabet is Equal

pub type Letter = u8 where it is 'a'..='z' | 'A'..='Z'

const standard_letters: List<Text> = [
  "Alpha", "Bravo", "Charlie", "Delta", "Echo", "Foxtrot", "Golf", "Hotel", "India", "Juliet",
  "Kilo", "Lima", "Mike", "November", "Oscar", "Papa", "Quebec", "Romeo", "Sierra", "Tango",
  "Uniform", "Victor", "Whiskey", "X-ray", "Yankee", "Zulu",
]

pub fn Alphabet.standard() -> Alphabet {
  Alphabet { words: standard_letters + english.digit_names }
}

fn position_of(symbol: Char) -> Size? {
  match symbol.lower_ascii() {
    'a'..='z' => Size(Int(symbol.lower_ascii()) - 'a')
    '0'..='9' => Size(26 + Int(symbol) - '0')
    else => none
  }
}

// Returns false, and changes nothing, unless the symbol is a letter from A to Z or a digit.
pub fn Alphabet.set(edit self, symbol: Char, word: Str) -> Bool {
  claim result == (symbol is 'a'..='z' | 'A'..='Z' | '0'..='9')
  claim every other: u8 {
    @name(other)
      == if result and Char(other.lower_ascii()) == symbol.lower_ascii() {
        word.bytes
      } else {
        (old self).name(other)
      }
  }

  position = position_of(symbol) else return false
  @words[position] = word
  true
}

// The brigade's word for a letter from A to Z, in either case, or for a digit.
pub spec fn Alphabet.name(self, symbol: Int) -> [u8] {
  if 'a' <= symbol <= 'z' { return @words[symbol - 'a'].bytes }
  if 'A' <= symbol <= 'Z' { return @words[symbol - 'A'].bytes }
  if '0' <= symbol <= '9' { @words[26 + symbol - '0'].bytes } else { [] }
}

pub spec fn Alphabet.has_digit_word(self, word: Str) -> Bool {
  any position in 26..36 { @words[position].equals_no_case_ascii(word) }
}

// Returns the digit that the brigade says this word for.
pub fn Alphabet.digit_for(self, word: Str) -> Digit? {
  claim (result is not none) == @has_digit_word(word)

  for position in 26..36 {
    if @words[position].equals_no_case_ascii(word) { return Digit(position - 26) }
  }

  none
}

pub fn Alphabet.digit(self, digit: Digit) -> Text {
  claim result.bytes == @name('0' + digit)

  @words[26 + digit]
}

pub fn Alphabet.has_letter_word(self, word: Str) -> Bool {
  @words[..26].any(other => other.equals_no_case_ascii(word))
}

pub fn Alphabet.letter(self, letter: Letter) -> Text {
  claim result.bytes == @name(letter)

  @words[letter.lower_ascii() - 'a']
}

// A letter that the alphabet has no word for is left as it is.
pub fn Alphabet.word_for(self, symbol: Char) -> Text {
  claim if symbol is 'a'..='z' | 'A'..='Z' | '0'..='9' { result.bytes == @name(Int(symbol)) }

  @words[position_of(symbol) else return "{symbol}"]
}

// Whether a listener couldn't tell which symbol this word stands for.
pub fn Alphabet.is_ambiguous(self, word: Str) -> Bool {
  @words.count(other => other.equals_no_case_ascii(word)) > 1
}
