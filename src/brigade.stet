// The brigade's own words, read from a list that people write by hand.
import unicode
import ./alphabet { Alphabet }
import ./short_forms { ShortForm, ending_in_full }
import ./tokens { Token, plain_form, tokenize }
import ./vocabulary { keys_of }

// The list that a new brigade starts from.
pub const template: Str = embed "new_brigade.txt"

pub table Kind  | label: Str {
  road          | "road"
  call_sign     | "call sign"
  standard_word | "standard word"
}

// A name that ends in a short form is two of these, as "Bell Cl" and as "Bell Close". Each has the
// other's keys in `twin`.
pub data LocalWord { kind: Kind, name: Text, tokens: List<Token>, twin: List<Text>? = none }
  where tokens.size > 0

pub data Brigade {
  words: List<LocalWord> = [],
  alphabet: Alphabet = Alphabet.standard(),
  // How to say the words that aren't said as they're spelled, by their keys.
  said_as: Map<Text, Text> = Map(),
  short_forms: List<ShortForm> = [],
}

pub table Problem | advice: Str {
  no_heading      | "put a heading such as [roads] above this"
  unknown_heading | "the headings are [roads], [call signs], [standard words], [alphabet], [said as] and [short forms]"
  no_name         | "a name needs a letter or a digit"
  misplaced_pair  | "a line with = belongs under [alphabet], [said as] or [short forms]"
  bad_alphabet    | "write a letter or a digit and its word, as in 9 = niner"
  ambiguous_word  | "the alphabet uses this word twice"
  bad_saying      | "write one word and how it's said, as in Beauchamp = beecham"
  bad_short_form  | "write letters, and then one to four words with no digits, as in km/h = kilometres per hour"
  two_meanings    | "this short form already means something else"
}

pub data Mistake { line_number: Int, problem: Problem }

pub fn Mistake.describe(self) -> Text { "line {@line_number}: {@problem.advice}" }

type Section = names(Kind) | alphabet | said_as | short_forms

table section_headed(heading: Str) -> Section? {
  "[roads]"          => :names(:road)
  "[call signs]"     => :names(:call_sign)
  "[standard words]" => :names(:standard_word)
  "[alphabet]"       => :alphabet
  "[said as]"        => :said_as
  "[short forms]"    => :short_forms
  else               => none
}

// A line that was skipped could be a call sign, so any mistake fails the whole list.
pub fn parse(text: Str) -> Brigade fails Mistake {
  var brigade = Brigade {}, section: Section? = none
  var alphabet_lines = List<(Int, Text)>()
  for index, whole_line in text.lines() {
    line_number = index + 1
    line = unicode.trim(whole_line)
    if line.is_empty() or line.starts_with("#") { continue }
    if line.starts_with("[") {
      section = section_headed(line.lower_ascii())
      if section is none { fail Mistake { line_number, problem: :unknown_heading } }
      continue
    }

    {
      match section else fail Problem.no_heading {
        :names(kind) => brigade.add_name(kind, line)
        :alphabet => alphabet_lines.push((line_number, brigade.add_alphabet_word(line)))
        :said_as => brigade.add_saying(line)
        :short_forms => brigade.add_short_form(line)
      }
    } catch problem {
      fail Mistake { line_number, problem }
    }
  }

  if alphabet_lines.last_where(((_, word)) => brigade.alphabet.is_ambiguous(word)) is some(found) {
    fail Mistake { line_number: found.0, problem: :ambiguous_word }
  }

  brigade.add_twins()
  brigade
}

// A message's Bell Cl is read as Bell Close, which still has to be the road that's listed.
fn Brigade.add_twins(edit self) {
  var twins = List<LocalWord>()
  for edit word in @words {
    if word.kind is :call_sign { continue }
    tokens = tokenize(ending_in_full(word.tokens, @short_forms) else continue)
    if keys_of(tokens) == keys_of(word.tokens) { continue }
    twins.push(LocalWord { ..word, tokens, twin: keys_of(word.tokens) })
    word.twin = keys_of(tokens)
  }

  @words += twins
}

fn Brigade.add_name(edit self, kind: Kind, name: Str) {
  if name.has('=') { fail Problem.misplaced_pair }
  found = tokenize(name)
  if found.is_empty() { fail Problem.no_name }
  @words.push(LocalWord { kind, name, tokens: found })
}

// Returns the word.
fn Brigade.add_alphabet_word(edit self, line: Str) -> Text {
  (symbols, word) = sides(line) else fail Problem.bad_alphabet
  [symbol] = symbols.char_list() else fail Problem.bad_alphabet
  if not @alphabet.set(symbol, word) { fail Problem.bad_alphabet }
  word
}

fn Brigade.add_saying(edit self, line: Str) {
  (word, saying) = sides(line) else fail Problem.bad_saying
  [token] = tokenize(word) else fail Problem.bad_saying
  if token.is_digits() { fail Problem.bad_saying }
  @said_as[token.key] = plain_form(saying)
}

fn Brigade.add_short_form(edit self, line: Str) {
  (short, full) = sides(line) else fail Problem.bad_short_form
  form = ShortForm.parse(short, full) else fail Problem.bad_short_form
  if @short_forms.any(other => other.short == form.short and other.full != form.full) {
    fail Problem.two_meanings
  }

  @short_forms.push_unique(form)
}

// Splits a line at its "=", if there's a word after that.
fn sides(line: Str) -> (Str, Str)? {
  (left, right) = line.cut('=')
  word = unicode.trim(try right)
  if tokenize(word).is_empty() { return none }
  (unicode.trim(left), word)
}
