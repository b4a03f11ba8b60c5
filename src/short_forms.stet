// The brigade's short forms, such as "ha = hectares", and where a message has one.
import unicode

pub data ShortForm { short: Text, full: Text } where has_no_digits(short) and has_no_digits(full)

fn has_no_digits(text: Str) -> Bool { text.bytes.all(byte => not byte.is_digit()) }

const most_words = 4

// Returns none unless `short` is letters, with at most one slash among them, and `full` is a few
// words.
pub fn ShortForm.parse(short: Str, full: Str) -> ShortForm? {
  (runs, words) = (short.split('/').list(), unicode.words(full))
  if runs.size > 2 or not runs.all(are_letters) { return none }
  if not 1 <= words.size <= most_words or not words.all(is_word) { return none }
  ShortForm { short, full: words.join(" ") }
}

// Accents count, and numerals such as ½ don't.
fn are_letters(text: Str) -> Bool {
  text.chars.any(unicode.is_letter)
    and text.chars.all(char => unicode.category(char).label[0] is 'L' | 'M')
}

// As in "south-west" and "o'clock".
fn is_word(text: Str) -> Bool {
  text.split('-').all(part => are_letters(part.replace("'", "").replace("’", "")))
}
