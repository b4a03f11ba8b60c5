// Guesses how a word sounds from how it's spelled.

// Sounds that a narrow, noisy channel mixes up belong to one family.
pub type Family =
  | stop
  | voiced_stop
  | hiss
  | buzz
  | nasal
  | glide
  | front_vowel
  | open_vowel
  | back_vowel
  | long_open_vowel
  | neutral_vowel

// Each vowel is named for a word that has it. A faint sound is easily lost in the static.
pub table Sound | family: Family   | is_faint: Bool {
  p             | :stop            | true
  t             | :stop            | true
  k             | :stop            | false
  ch            | :stop            | false
  b             | :voiced_stop     | false
  d             | :voiced_stop     | true
  g             | :voiced_stop     | false
  j             | :voiced_stop     | false
  f             | :hiss            | true
  th            | :hiss            | true
  s             | :hiss            | true
  sh            | :hiss            | false
  h             | :hiss            | true
  v             | :buzz            | true
  z             | :buzz            | true
  m             | :nasal           | true
  n             | :nasal           | true
  ng            | :nasal           | true
  l             | :glide           | false
  r             | :glide           | false
  w             | :glide           | false
  y             | :glide           | false
  fleece        | :front_vowel     | false
  kit           | :front_vowel     | false
  dress         | :front_vowel     | false
  square        | :front_vowel     | false
  trap          | :open_vowel      | false
  strut         | :open_vowel      | false
  start         | :open_vowel      | false
  lot           | :open_vowel      | false
  north         | :back_vowel      | false
  foot          | :back_vowel      | false
  goose         | :back_vowel      | false
  goat          | :back_vowel      | false
  face          | :long_open_vowel | false
  price         | :long_open_vowel | false
  choice        | :long_open_vowel | false
  mouth         | :long_open_vowel | false
  nurse         | :neutral_vowel   | false
  schwa         | :neutral_vowel   | true
}

pub fn Sound.is_vowel(self) -> Bool {
  @family is :front_vowel | :open_vowel | :back_vowel | :long_open_vowel | :neutral_vowel
}

// spelling_rules.txt explains the symbols in `before` and `after`.
data Rule { before: Text, letters: Text, after: Text, sounds: List<Sound> }

const rules_text: Str = embed "spelling_rules.txt"
const rules: List<Rule> = rules_text.lines().filter(line => line.has('[')).map(parse_rule)

fn parse_rule(line: Str) -> Rule {
  (before, some(rest)) = line.cut('[') else panic("a rule has no [")
  (letters, some(tail)) = rest.cut(']') else panic("a rule has no ]")
  (after, names) = tail.cut(' ')
  sounds = (names else "").words()
    .map(name => Sound.from_name(name) else panic("no sound is called {name}"))
  Rule { before, letters, after, sounds }
}

// Takes one word in lower case. A letter outside the English alphabet has no sound, except for ø.
pub fn sounds_of(word: Str) -> List<Sound> {
  plain = word.replace("ø", "o")
  spelling = if plain.strip_prefix("mc") is some(rest) { "mac{rest}" } else { plain }
  letters = spelling.bytes
  var sounds = List<Sound>(), at = 0
  while at < letters.size {
    if rules.first_where(rule => rule.fits(letters, at)) is some(rule) {
      sounds.extend(rule.sounds)
      at += rule.letters.size
    } else {
      if letters[at].is_letter() and Sound.from_name("{Char(letters[at])}") is some(sound) {
        sounds.push(sound)
      }

      at += 1
    }
  }

  sounds.dedup()  // A doubled letter is one sound.
  sounds
}

fn Rule.fits(self, word: [u8], at: Size) -> Bool {
  word[at..].starts_with(@letters)
    and fits_before(@before, word[..at])
    and fits_after(@after, word[at + @letters.size..])
}

fn fits_before(pattern: [u8], letters: [u8]) -> Bool {
  symbol = pattern.last() else return true
  if symbol == '^' { return letters.is_empty() }
  if symbol == '~' { return letters.any(is_vowel_letter) }
  last = letters.last() else return false
  fits_symbol(symbol, last)
    and fits_before(pattern[..pattern.size - 1], letters[..letters.size - 1])
}

fn fits_after(pattern: [u8], letters: [u8]) -> Bool {
  symbol = pattern.first() else return true
  first = letters.first() else return symbol is '$' | '!' | 'C'
  if symbol == '$' { return letters == "s".bytes }
  if symbol == 'M' {
    return not is_vowel_letter(first) and first != 'x' and is_lengthening(letters[1..])
  }

  fits_symbol(symbol, first) and fits_after(pattern[1..], letters[1..])
}

fn fits_symbol(symbol: u8, letter: u8) -> Bool {
  match symbol {
    'V' => is_vowel_letter(letter)
    'C' => not is_vowel_letter(letter)
    'E' => letter is 'e' | 'i' | 'y'
    else => letter == symbol
  }
}

// As in "pine", "pines", "niner" and "pining".
fn is_lengthening(ending: [u8]) -> Bool {
  ending.utf8() is some("e" | "es" | "ed" | "er" | "ers" | "ey" | "eys" | "ing" | "le" | "les")
}

fn is_vowel_letter(letter: u8) -> Bool { letter is 'a' | 'e' | 'i' | 'o' | 'u' | 'y' }
