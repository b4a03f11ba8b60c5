// Splits a message into words and runs of digits, and says how each one relates to its neighbours.
import unicode
import ./alphabet { Alphabet }
import ./english { Digit }
import ./joins { joins_references }

// A word or a run of digits, as it was typed.
pub data Token {
  text: Text,
  // What it's compared by, which is the same for "Rd" and "ROAD", or for "two" and "2".
  key: Text,
  // The digit that the brigade says it for, though "tree" may still be just a tree.
  digit: Digit?,
  // Whether it's the brigade's word for a letter, such as Kilo.
  names_letter: Bool,
  // Whether it's part of the same full form as the token before it.
  continues_full_form: Bool,
  // Its byte offset in the message.
  offset: Size,
  // The spaces and signs between it and its neighbours.
  before: Text,
  after: Text,
}

// The bytes of a text from `start` up to `end`.
pub data Extent { start: Size, end: Size }

// Accents count, and so do numerals such as ½.
pub fn is_letter_or_digit(char: Char) -> Bool {
  char is 'a'..='z' | 'A'..='Z' | '0'..='9'
    or Int(char) > 127 and unicode.category(char).label[0] is 'L' | 'M' | 'N'
}

pub spec fn has_only_signs(text: Str) -> Bool {
  every char in text.chars { not is_letter_or_digit(char) }
}

// Whether the tokens are the whole message, in order, with only spaces and signs around them.
pub spec fn make_up(tokens: [Token], message: Str) -> Bool {
  if tokens.is_empty() { return has_only_signs(message) }
  has_only_signs(tokens[0].before)
    and (every token in tokens { has_only_signs(token.after) })
    and tokens[0].before.bytes + joined(tokens) == message.bytes
}

pub spec fn joined(tokens: [Token]) -> [u8] {
  tokens.flat_map(token => token.text.bytes + token.after.bytes)
}

// `owners` has the keys of the words that are the same word with 's after them, and
// `full_forms` says where the message had a short form.
pub fn tokenize(
  message: Str,
  alphabet: Alphabet = Alphabet.standard(),
  owners: Set<Text> = Set(),
  full_forms: [Extent] = [],
) -> List<Token> {
  claim make_up(result, message)

  // The claims about numbers go by `before` and by the key, so those have to be right too.
  claim every at in 1..result.size { result[at].before == result[at - 1].after }
  claim every token in result {
    if token.is_digits() { token.figure_count() == token.text.size }
  }

  claim every token in result {
    (token.digit is not none) == alphabet.has_digit_word(token.text)
  }

  var tokens = List<Token>(), before = leading_signs(message)
  var rest = message[before.size..]
  spec opening = before
  while not rest.is_empty() {
    invariant opening.bytes + joined(tokens) + rest.bytes == message.bytes
    invariant opening == if tokens.is_empty() { before } else { tokens[0].before }
    invariant every token in tokens { has_only_signs(token.after) }
    invariant tokens.is_empty() or before == tokens[tokens.size - 1].after

    text = rest[..first_token_size(rest, is_joined: not tokens.is_empty() and before is "" | "-")]
    after = leading_signs(rest[text.size..])
    offset = message.size - rest.size
    continues_full_form = tokens.last() is some(last)
      and full_forms.any(form => form.start <= last.offset and offset < form.end)
    tokens.push(Token {
      text,
      key: key_of(text, owners),
      digit: alphabet.digit_for(text),
      names_letter: alphabet.has_letter_word(text) or text.lower_ascii() is "x-ray" | "xray",
      continues_full_form,
      offset,
      before,
      after,
    })

    before = after
    rest = rest[text.size + after.size..]
  }

  tokens
}

pub fn leading_signs(text: Str) -> Text {
  claim text.starts_with(result) and has_only_signs(result)

  var signs = ""
  for char in text.chars {
    invariant signs.bytes + _rest.bytes == text.bytes and has_only_signs(signs)

    if is_letter_or_digit(char) { break }
    signs.push_char(char)
  }

  signs
}

fn leading_letters(text: Str) -> Str {
  unicode.split_prefix_where(text, char => is_letter_or_digit(char) and char is not '0'..='9').0
}

// "21st", "X-ray" and "O'Brien's" are one token each, and "K12" is two. `is_joined` is whether
// there's nothing, or only a hyphen, between the first token and the one before it.
fn first_token_size(text: Str, is_joined: Bool) -> Size {
  digits = unicode.split_prefix_where(text, char => char is '0'..='9').0
  if not digits.is_empty() {
    suffix = leading_letters(text[digits.size..])
    is_ordinal = suffix.lower_ascii() is "st" | "nd" | "rd" | "th"
    return if is_ordinal { digits.size + suffix.size } else { digits.size }
  }

  var size = if starts_with_x_ray(text, is_joined) {
    "X-ray".size
  } else {
    leading_letters(text).size
  }

  loop {
    rest = text[size..].strip_prefix("'") else text[size..].strip_prefix("’") else return size
    more = leading_letters(rest)
    if more.is_empty() { return size }
    size = text.size - rest.size + more.size
  }
}

// The X-RAY in the code 1X-RAY or X-RAY-1 is just four letters.
fn starts_with_x_ray(text: Str, is_joined: Bool) -> Bool {
  rest = text.strip_prefix("X-") else text.strip_prefix("x-") else return false
  ray = leading_letters(rest)
  is_in_code = ray == "RAY" and (is_joined or rest.get(ray.size) is some('-' | '0'..='9'))
  ray.equals_no_case_ascii("ray") and not is_in_code
}

// Returns a word in lower case, with no accents or apostrophes.
pub fn plain_form(word: Str) -> Text {
  var plain = ""
  for char in unicode.nfkd(unicode.lower(word)).chars {
    if char is not '\'' | '’' | '\u{300}'..='\u{36f}' { plain.push_char(char) }
  }

  plain
}

fn key_of(word: Str, owners: Set<Text>) -> Text {
  claim if are_digits(word) { result == word }

  if are_digits(word) { return word }
  if owner_of(word) is some(owner) and owners.has(owner) { return owner }
  word_key(word)
}

// Returns the key of "Road" for "Road's".
fn owner_of(word: Str) -> Text? {
  owner = without_possessive(word)
  if owner.size < word.size { word_key(owner) } else { none }
}

// Returns "Jo" for "Jo's", and any other word as it is.
pub fn without_possessive(word: Str) -> Str {
  claim word.starts_with(result)

  rest = word.strip_suffix("s") else word.strip_suffix("S") else return word
  rest.strip_suffix("'") else rest.strip_suffix("’") else word
}

fn word_key(word: Str) -> Text {
  plain = plain_form(word).replace("-", " ")
  if english.digit_named(plain) is some(digit) { return "{digit}" }
  english.in_full(plain) else english.ordinal_in_full(plain) else plain
}

fn are_digits(text: Str) -> Bool {
  not text.is_empty() and text.bytes.all(byte => byte.is_digit())
}

pub fn Token.extent(self) -> Extent { Extent { start: @offset, end: @offset + @text.size } }

pub fn Token.is_digits(self) -> Bool { are_digits(@text) }

// Returns how many figures it stands for: 3 for "123", 1 for "five" and 0 for any other word.
pub fn Token.figure_count(self) -> Size {
  if are_digits(@key) { @key.size } else { 0 }
}

pub fn Token.is_number(self) -> Bool {
  @figure_count() > 0 or english.number_rank(@key) is not none
}

// This is also true of an ordinal, such as 21st.
pub fn Token.is_numeric(self) -> Bool {
  claim if @text.get(0) is some('0'..='9') { result }

  @is_number() or @starts_with_digit()
}

pub fn Token.starts_with_digit(self) -> Bool { @text.get(0) is some('0'..='9') }

// Whether it's an ordinary word that's heard as a digit, as the "to" in "Tanker 1 to base" is.
pub fn Token.sounds_like_digit(self) -> Bool {
  not @is_digits() and not @is_number() and (@digit is not none or english.sounds_like_digit(@key))
}

pub fn Token.is_capitalized(self) -> Bool { unicode.is_upper(@text.char_list()[0]) }

pub fn Token.is_capitals(self) -> Bool { @text.bytes.all(byte => byte is 'A'..='Z') }

pub fn Token.is_single_letter(self) -> Bool { @text.size == 1 and @text[0].is_letter() }

pub fn Token.is_x_ray(self) -> Bool { @key == "x ray" }

// Whether a full stop after it may just mark it as short, as in "Mt. Misery" or "J. Smith".
fn Token.is_abbreviation(self) -> Bool {
  @is_single_letter() or english.is_short_title(@text.lower_ascii())
}

// Whether it's one of the letters in "a.m." or "S.W.".
pub fn is_initial(tokens: [Token], at: Size) -> Bool {
  require at < tokens.size

  token = tokens[at]
  token.is_single_letter()
    and (token.before == "." and tokens.get(at - 1)?.is_single_letter() == true
      or token.after == "." and tokens.get(at + 1)?.is_single_letter() == true)
}

// Whether the token at `at` is written as one with the one before, as in "K12", "north-east",
// "2.5" and "4,000". The two references in "123 456-124 457" aren't, or they'd be read as having
// the number 456-124 in the middle.
pub fn is_glued(tokens: [Token], at: Size) -> Bool {
  require 0 < at < tokens.size

  previous = tokens[at - 1]
  token = tokens[at]

  // "4-to-6" isn't 426.
  if previous.is_number() and token.sounds_like_digit() { return false }
  if previous.sounds_like_digit() and token.is_number() { return false }

  are_both_digits = previous.is_digits() and token.is_digits()
  match token.before[..] {
    "" | "'" | "’" | "°" => true
    "-" | "–" | "/" => not joins_references(tokens, at)
    "." => are_both_digits or previous.is_abbreviation()
    ":" => are_both_digits
    "," => are_both_digits and previous.text.size <= 3 and token.text.size == 3
    else => false
  }
}

// Whether punctuation ends a clause just before the token at `at`.
pub fn starts_clause(tokens: [Token], at: Size) -> Bool {
  require 0 < at < tokens.size

  not is_glued(tokens, at) and tokens[at].before.chars.any(is_stop)
}

// Whether a name can go on into the token at `at`.
pub fn can_continue_name(tokens: [Token], at: Size) -> Bool {
  require 0 < at < tokens.size

  not starts_clause(tokens, at)
    or tokens[at - 1].is_abbreviation() and tokens[at].before.trim() == "."
}

pub fn is_stop(char: Char) -> Bool { char is ',' | '.' | ';' | ':' | '?' | '!' | '…' | '—' | '\n' }

// Returns these neighbouring tokens as they were typed.
pub fn as_typed(tokens: [Token]) -> Text {
  var typed = ""
  for at, token in tokens {
    if at > 0 { typed.add(token.before) }
    typed.add(token.text)
  }

  typed
}
