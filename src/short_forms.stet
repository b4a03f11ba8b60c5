// The brigade's short forms, such as "ha = hectares", and where a message has one.
import unicode
import ./tokens { Token, as_typed, is_initial, joined, without_possessive }

pub data ShortForm { short: Text, full: Text } where has_no_digits(short) and has_no_digits(full)

fn has_no_digits(text: Str) -> Bool { text.bytes.all(byte => not byte.is_digit()) }

const most_words = 4

// Returns none unless `short` is letters, with at most one slash among them, and `full` is a few
// words.
pub fn ShortForm.parse(short: Str, full: Str) -> ShortForm? {
  (runs, words) = (short.split('/').list(), unicode.words(full))
  if runs.size > 2 or not runs.all(are_letters) { return none }
  if not 1 <= words.size <= most_words or not words.all(is_full_form_word) { return none }
  ShortForm { short, full: words.join(" ") }
}

// Accents count, and numerals such as ½ don't.
fn are_letters(text: Str) -> Bool {
  text.chars.any(unicode.is_letter)
    and text.chars.all(char => unicode.category(char).label[0] is 'L' | 'M')
}

// As in "south-west" and "o'clock".
fn is_full_form_word(text: Str) -> Bool {
  text.split('-').all(part => are_letters(part.replace("'", "").replace("’", "")))
}

// A short form that's typed, any 's that it has, and the position of the token after it.
pub data Mention { form: ShortForm, ending: Text, end: Size }

// Whether the tokens from `start` are the short form, letter for letter.
pub spec fn Mention.is_at(self, tokens: [Token], start: Int) -> Bool {
  0 <= start < @end <= tokens.size
    and joined(tokens[start..@end])
      == @form.short.bytes + @ending.bytes + tokens[@end - 1].after.bytes
}

// Returns each short form that starts at `start`, as a whole word or straight after a number.
pub fn mentions_at(tokens: [Token], start: Size, forms: [ShortForm]) -> List<Mention> {
  require start < tokens.size
  claim every mention in result { forms.has(mention.form) and mention.is_at(tokens, start) }

  var found = List<Mention>()
  if is_initial(tokens, start) { return found }
  most = if tokens[start].after == "/" { 2 } else { 1 }
  for end in start + 1..=min(start + most, tokens.size) {
    leads_number = end < tokens.size and tokens[end].before.is_empty()
    if leads_number and not follows_number(tokens, start) { continue }
    first = tokens[start]
    typed = if end == start + 1 {
      first.text
    } else {
      first.text + first.after + tokens[start + 1].text
    }

    short = without_possessive(typed)
    if forms.first_where(form => form.short == short) is some(form) {
      found.push(Mention { form, ending: typed[short.size..], end })
    }
  }

  found
}

// Returns a name with its last word in full, if that's a short form.
pub fn ending_in_full(name: [Token], forms: [ShortForm]) -> Text? {
  for start in max(name.size - 2, 0)..name.size {
    if mentions_at(name, start, forms).first_where(each => each.end == name.size) is some(mention) {
      gap = if follows_number(name, start) { " " } else { name[start].before[..] }
      return "{as_typed(name[..start])}{gap}{mention.form.full}{mention.ending}"
    }
  }

  none
}

// As "ha" does in "15ha".
pub fn follows_number(tokens: [Token], at: Size) -> Bool {
  require at < tokens.size

  at > 0 and tokens[at].before.is_empty() and tokens[at - 1].is_digits()
}
