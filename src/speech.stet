// Turns tokens into the words that the reader says.
import unicode
import ./alphabet { Alphabet, Letter }
import ./angles { angle_unit }
import ./codes { is_spelled_in_code }
import ./details { Detail, cuts_detail, follows_detail, is_in_detail, starts_detail }
import ./english { Digit }
import ./joins { joins_references }
import ./numbers { are_unmatched, is_compound, is_minus, is_time }
import ./positions { starts_minutes }
import ./ranges { range_at }
import ./reference_words { is_grid_letters, is_zone_square }
import ./tokens { Token, is_glued, without_possessive }

pub type Said =
  | word(Text)  // said as it was typed
  | digit(Digit)
  | letter(Letter)  // said with the spelling alphabet, as the K in K12 is
  | figures         // said before a number
  | time            // said instead of that before a time
  | extra(Extra)

// What's said or shown besides the message's own letters and digits.
pub type Extra =
  | cue(Text)      // a word such as "decimal"
  | opening(Char)  // a sign that's shown before the next word
  | closing(Char)  // a sign that's shown after the last one

// What a listener writes down for these words.
pub spec fn copied(words: [Said]) -> [u8] { words.flat_map(said => copy_of(said)) }

pub spec fn copy_of(said: Said) -> [u8] {
  match said {
    :word(text) => text.bytes
    :letter(letter) => [letter]
    :digit(digit) => [u8('0' + digit)]
    :figures | :time | :extra(_) => []
  }
}

pub spec fn typed(tokens: [Token]) -> [u8] { tokens.flat_map(token => token.text.bytes) }

// The same, from a listener who leaves a space on hearing "figures" or "time".
pub spec fn copied_apart(words: [Said]) -> [u8] {
  words.flat_map(said => if said is :figures | :time { " ".bytes } else { copy_of(said) })
}

// The tokens from `start` up to `end`, with a space before each number that's introduced.
pub spec fn typed_apart(tokens: [Token], details: [Detail], start: Int, end: Int) -> [u8] {
  decreases end - start

  if not 0 <= start < end <= tokens.size { return [] }
  space: [u8] = if is_introduced(tokens, details, end - 1) { [' '] } else { [] }
  typed_apart(tokens, details, start, end - 1) + space + tokens[end - 1].text.bytes
}

// Whether "figures" or "time" is said before the token at `at`. There can't be a pause in "map 6528
// 123 456", or where details overlap, so there this is all that keeps the numbers apart.
pub fn is_introduced(tokens: [Token], details: [Detail], at: Size) -> Bool {
  require at < tokens.size

  token = tokens[at]
  if starts_minutes(tokens, details, at) { return true }
  if at > 0 and is_glued(tokens, at) { return false }
  if not cuts_detail(details, at) { return starts_figures(tokens, details, at) }

  if is_time(tokens, at) or at > 0 and are_unmatched(tokens[at - 1], token) { return true }

  // Digits in words may just go on, as in "Tanker one two" where Tanker 1 is listed too.
  at > 0
    and tokens[at - 1].is_number()
    and token.is_number()
    and (starts_detail(details, at) or follows_detail(details, at) and token.is_digits())
}

// An ordinal is said as a word, unless it's just some of a code, as in "1ST-2CD".
fn starts_figures(tokens: [Token], details: [Detail], at: Size) -> Bool {
  tokens[at].is_digits()
    or tokens[at].starts_with_digit() and is_spelled_in_code(tokens, details, at)
}

// How many things a listener has to write down.
pub spec fn things_in(words: [Said]) -> Int {
  words.count(said => said is :word(_) | :digit(_) | :letter(_))
}

// How many of those things these tokens will come to.
pub spec fn total_size(tokens: [Token], details: [Detail], start: Int, end: Int) -> Int {
  decreases end - start

  if not 0 <= start < end <= tokens.size { return 0 }
  total_size(tokens, details, start, end - 1) + size_of(tokens, details, end - 1)
}

pub fn amount_to_copy(tokens: [Token], details: [Detail], start: Size, end: Size) -> Int {
  require start <= end <= tokens.size
  claim result == total_size(tokens, details, start, end)

  var amount = 0
  for at in start..end { amount += size_of(tokens, details, at) }
  amount
}

fn size_of(tokens: [Token], details: [Detail], at: Size) -> Size {
  things_in_token(tokens[at], is_said_singly(tokens, details, at))
}

fn things_in_token(token: Token, is_said_singly: Bool) -> Size {
  if not is_said_singly { return 1 }
  symbols = without_possessive(token.text).size
  if symbols < token.text.size { symbols + 1 } else { symbols }
}

// Returns what's said for the tokens from `start` up to `end`.
pub fn say(tokens: [Token], details: [Detail], start: Size, end: Size) -> List<Said> {
  require start <= end <= tokens.size
  claim copied(result) == typed(tokens[start..end])
  claim copied_apart(result) == typed_apart(tokens, details, start, end)
  claim things_in(result) == total_size(tokens, details, start, end)

  var words = List<Said>()
  for at in start..end {
    invariant copied(words) == typed(tokens[start..at])
    invariant copied_apart(words) == typed_apart(tokens, details, start, at)
    invariant things_in(words) == total_size(tokens, details, start, at)

    if is_introduced(tokens, details, at) {
      words.push(if is_time(tokens, at) { :time } else { :figures })
    }

    words += extras(lead_in(tokens, at))
    words += say_token(tokens[at], is_said_singly(tokens, details, at))
    words += extras(lead_out(tokens, details, at))
  }

  words
}

// Returns the words with other signs before them, and without the last `count`, which are signs
// too.
pub fn shift_signs(first: [Extra], words: [Said], count: Size) -> List<Said> {
  claim copied(result) == copied(words) and copied_apart(result) == copied_apart(words)
  claim things_in(result) == things_in(words)

  var said = extras(first) + words
  for _ in 0..count {
    invariant copied(said) == copied(words) and copied_apart(said) == copied_apart(words)
    invariant things_in(said) == things_in(words)

    if said.pop() is not some(:extra(_)) { panic("the signs after a bar end its piece") }
  }

  said
}

pub fn extras(list: [Extra]) -> List<Said> {
  claim copied(result).is_empty() and copied_apart(result).is_empty() and things_in(result) == 0

  list.map(extra => Said.extra(extra))
}

fn say_token(token: Token, is_said_singly: Bool) -> List<Said> {
  claim copied(result) == token.text.bytes and copied_apart(result) == token.text.bytes
  claim things_in(result) == things_in_token(token, is_said_singly)

  if not is_said_singly { return [:word(token.text)] }
  symbols = without_possessive(token.text)
  var said = symbols.bytes.map(byte => if byte.is_digit() {
    Said.digit(byte - '0')
  } else {
    Said.letter(byte)
  })

  if symbols.size < token.text.size { said.push(:word(token.text[symbols.size..])) }
  said
}

// Whether the token is said a symbol at a time, and not as a word. Digits are, since "fifteen" and
// "fifty" sound alike. So are the letters of a code, a map reference or a call sign.
pub fn is_said_singly(tokens: [Token], details: [Detail], at: Size) -> Bool {
  require at < tokens.size

  token = tokens[at]
  if token.is_digits() or is_spelled_in_code(tokens, details, at) { return true }
  if not is_grid_letters(token) and not is_zone_square(tokens, at) { return false }

  touches_digits =
    token.before.is_empty() and at > 0 or token.after.is_empty() and at + 1 < tokens.size
  is_in_call_sign = is_in_detail(details, at, [:call_sign])
  is_in_reference = is_in_detail(details, at, [:map_reference])
  is_in_reference or is_in_call_sign and (token.is_single_letter() or touches_digits)
}

fn lead_in(tokens: [Token], at: Size) -> List<Extra> {
  token = tokens[at]
  signs = (if at == 0 { token.before[..] } else { split_signs(tokens, at).1 }).char_list()
  var cues = List<Extra>()
  for index, sign in signs {
    if token.is_digits() and (is_minus(sign) or sign == '.') {
      // The dots in "...5" and the dash in "- 5" are punctuation, and mustn't look like signs.
      is_doubled = signs.get(index - 1) == sign or signs.get(index + 1) == sign
      if is_doubled or signs[index..].any(other => other.is_space()) { continue }
      cues.push(:cue(if sign == '.' { "decimal" } else { "minus" }))
    } else if name_of(sign) is some(name) {
      cues.push(:cue(name))
    } else if is_shown(sign) {
      cues.push(:opening(sign))
    }
  }

  cues
}

pub fn lead_out(tokens: [Token], details: [Detail], at: Size) -> List<Extra> {
  next = at + 1
  signs = if next == tokens.size { tokens[at].after[..] } else { split_signs(tokens, next).0 }
  if angle_unit(tokens, at) is some((mark, unit)) {
    return [Extra.cue(unit)] + closing_signs(signs[mark.size..])
  }

  if next == tokens.size { return closing_signs(signs) }
  if are_both_numbers(tokens, details, next) and is_glued(tokens, next) {
    match signs {
      "." => return [:cue("decimal")]
      ":" => return if is_time(tokens, at) { [] } else { [:cue("colon")] }
      "," => return if marks_thousands(tokens, details, at) { [] } else { [:cue("comma")] }
      "'" | "’" => return [:cue("apostrophe")]
      else => {}
    }
  }

  if signs == "/" and english.is_common_unit(tokens[at].key) and not tokens[next].is_digits() {
    return [:cue("per")]
  }

  closing_signs(signs).filter_map(sign => {
    if sign is :closing('-' | '–') {
      said_for_hyphen(tokens, details, next, signs, sign)
    } else {
      sign
    }
  })
}

// Returns what's said or shown for a hyphen among the `signs` before the token at `at`. It's "dash"
// between numbers, and nothing where it only joins words, as in "north-east" and "twenty-five".
fn said_for_hyphen(
  tokens: [Token],
  details: [Detail],
  at: Size,
  signs: Str,
  hyphen: Extra,
) -> Extra? {
  parts_numbers = signs.trim() is "-" | "–"
    and are_both_numbers(tokens, details, at)
    and not is_compound(tokens, at)
  if parts_numbers or is_second_end(tokens, details, at) { return :cue("dash") }
  if signs == "-" and not joins_references(tokens, at) { none } else { hyphen }
}

// Whether the token at `at` and the one before it are both said as numbers.
fn are_both_numbers(tokens: [Token], details: [Detail], at: Size) -> Bool {
  tokens[at - 1].is_number() and (tokens[at].is_number() or starts_figures(tokens, details, at))
}

// Whether a range's second end starts at `at`. The hyphen in 10AM-2PM or Tanker-2 is no range's,
// but "50°-100°" could as well be a range as a position.
fn is_second_end(tokens: [Token], details: [Detail], at: Size) -> Bool {
  if range_at(tokens, at) is none { return false }
  tokens[at - 1].is_digits()
    or not cuts_detail(details, at, [:call_sign, :road, :map_reference, :code])
}

// Whether the comma after these digits is sure to be like the one in "4,000". It may not be in
// "Tanker 1,200" or "houses 112,114,116".
fn marks_thousands(tokens: [Token], details: [Detail], at: Size) -> Bool {
  require at + 1 < tokens.size

  tokens[at].before != ","
    and not (at + 2 < tokens.size and tokens[at + 2].before == "," and is_glued(tokens, at + 2))
    and not is_in_detail(details, at, [:call_sign, :map_reference])
}

pub fn closing_signs(signs: Str) -> List<Extra> {
  signs.char_list().filter_map(sign => {
    if name_of(sign) is some(name) {
      Extra.cue(name)
    } else if is_shown(sign) {
      Extra.closing(sign)
    } else {
      none
    }
  })
}

// Splits the signs before a token into those that go with the one before it, and its own.
fn split_signs(tokens: [Token], at: Size) -> (Str, Str) {
  signs = tokens[at].before[..]

  (closing, opening) = unicode.split_suffix_where(signs, sign => not sign.is_space())
  if not closing.is_empty() { return (closing, opening) }
  if not tokens[at].is_digits() { return (signs, "") }

  // With no space to go by, as in "-37.8,-144.9" and ".5-.75", it depends on what comes first.
  pointless = signs.trim_suffix(".")
  if pointless is "-" | "–" and signs != pointless { return (pointless, ".") }
  (rest, minus) = unicode.split_suffix_where(pointless, is_minus)
  if rest.bytes.last() is some(last) and before_signs.has(last) and minus.char_count() <= 1 {
    return (rest, signs[rest.size..])
  }

  (signs, "")
}

// A minus or a point after one of these can only be the next number's.
const before_signs = ascii_set("([,:;=~<>/")

pub table name_of(sign: Char) -> Text? {
  '%'  => "percent"
  '°'  => "degrees"
  '/'  => "slash"
  '&'  => "and"
  '+'  => "plus"
  '@'  => "at"
  '#'  => "number"
  '='  => "equals"
  '<'  => "less than"
  '>'  => "more than"
  '~'  => "about"
  else => none
}

// Square brackets only tell the editor what to keep together.
fn is_shown(sign: Char) -> Bool {
  not sign.is_space() and not sign.is_unsafe_to_print() and sign is not '[' | ']'
}

// What the reader sees: each word in turn, with a space before it unless a sign clings there.
pub spec fn printed(words: [Said], alphabet: Alphabet) -> [u8] {
  last = words.last() else return []
  earlier = words[..words.size - 1]
  clings = last is :extra(:closing(_)) or earlier.last() is none | some(:extra(:opening(_)))
  space: [u8] = if clings { [] } else { [' '] }
  printed(earlier, alphabet) + space + match last {
    :word(text) | :extra(:cue(text)) => text.bytes
    :digit(digit) => alphabet.name('0' + digit)
    :letter(letter) => alphabet.name(letter)
    :figures => "figures".bytes
    :time => "time".bytes
    :extra(:opening(sign)) | :extra(:closing(sign)) => "{sign}".bytes
  }
}

pub fn to_text(words: [Said], alphabet: Alphabet) -> Text {
  claim result.bytes == printed(words, alphabet)

  var text = "", needs_space = false
  for at, said in words {
    invariant needs_space == (at > 0 and words[at - 1] is not :extra(:opening(_)))

    if needs_space and said is not :extra(:closing(_)) { text.push(' ') }
    needs_space = said is not :extra(:opening(_))
    text.add(match said {
      :word(word) | :extra(:cue(word)) => word
      :figures => "figures"
      :time => "time"
      :digit(digit) => alphabet.digit(digit)
      :letter(letter) => alphabet.letter(letter)
      :extra(:opening(sign)) | :extra(:closing(sign)) => "{sign}"
    })
  }

  text
}

// Says part of the message, without the punctuation of the sentence around it.
pub fn say_alone(tokens: [Token], details: [Detail], start: Size, end: Size) -> List<Said> {
  require start <= end <= tokens.size
  claim copied(result) == typed(tokens[start..end])

  whole = say(tokens, details, start, end)
  var said = whole.filter(each => not opens_quote(each))
  proof filter_flat_map(whole, each => not opens_quote(each), each => copy_of(each))
  while said.last() is some(:extra(extra)) and not is_part_of_number(extra) { _ = said.pop() }

  said
}

fn opens_quote(said: Said) -> Bool { said is :extra(:opening('"' | '“' | '\'' | '‘' | '(')) }

fn is_part_of_number(extra: Extra) -> Bool {
  extra is :cue(word) and word is "percent" | "degrees" | "minutes" | "seconds"
}
