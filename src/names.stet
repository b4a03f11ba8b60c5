// Recognizes a name that isn't on the brigade's list, by its capitals.
import ./brigade { LocalWord }
import ./call_signs { is_number_next, leads_call_sign }
import ./details { Detail, starts_detail }
import ./english
import ./listed_names { is_listed, standard_words_end }
import ./numbers { are_unbroken }
import ./tokens { Token, can_continue_name, starts_clause }

// A run of capitalized words is more likely a heading than one name if it's longer than this.
const most_words_in_name = 4

// A message whose other details are known. `is_free` says which tokens those have left.
pub data Leftovers { tokens: [Token], known: [Detail], is_free: [Bool], words: [LocalWord] }

// Returns the name that starts at `start`, if one does.
pub fn Leftovers.name_at(self, start: Size) -> Detail? {
  end = try @name_end(start)
  if @leads_call_sign(end) { return Detail.leading_name(start, call_sign: end) }

  // The label in "Sector B2X" starts a call sign if B2 is listed.
  label = end - 1
  if starts_detail(@known, label, [:call_sign]) {
    return Detail.leading_name(start, call_sign: label)
  }

  Detail { kind: :name, start, end }
}

// Capitals make a name, unless there's another reason for them. One word that starts a sentence
// could be "Send", and a standard word may be typed as it's listed.
fn Leftovers.name_end(self, start: Size) -> Size? {
  claim if result is some(end) { start < end and are_unbroken(@tokens, start, end) }

  end = try @capitals_end(start)
  only_starts_sentence = starts_sentence(@tokens, start) and @is_one_word(start, end)
  if only_starts_sentence or is_listed(@tokens, start, end, @words) { none } else { end }
}

// Returns the position after the capitalized words from `start`, and any label of theirs.
fn Leftovers.capitals_end(self, start: Size) -> Size? {
  var end = start
  while end < min(@tokens.size, start + most_words_in_name)
      and @is_free[end]
      and looks_like_name(@tokens[end])
      // The full stop is part of "St. Kilda", but it ends "Main St."
      and (end == start
        or end == start + 1 and can_continue_name(@tokens, end)
        or not starts_clause(@tokens, end)) {
    end += 1
  }

  if end == start { none } else if @has_label_at(end) { end + 1 } else { end }
}

// As in "Sector B" and "Sector B2".
fn Leftovers.has_label_at(self, at: Size) -> Bool {
  token = @tokens.get(at) else return false
  (token.is_single_letter() or token.is_x_ray())
    and token.is_capitalized()
    and token.text != "I"
    and not token.is_number()
    and not starts_clause(@tokens, at)
    and (@is_free[at] or starts_detail(@known, at, [:code]))
}

// The "Kangaroo Flat" of "Kangaroo Flat Tanker 1" is two, even if a call sign has taken the second.
fn Leftovers.is_one_word(self, start: Size, end: Size) -> Bool {
  if end > start + 1 { return false }
  not (@leads_call_sign(end) and looks_like_name(@tokens[end]) and not is_number_next(@tokens, end))
}

fn Leftovers.leads_call_sign(self, end: Size) -> Bool {
  leads_call_sign(@tokens, @known, end, @words)
}

// Returns the positions of the standard words that start a sentence and run on into a call sign, as
// in "Mayday Mayday Tanker 1". They look like a name, but don't say whose call sign it is.
pub fn Leftovers.opening_words(self) -> List<Size> {
  var found = List<Size>()
  for start in 0..@tokens.size {
    if not starts_sentence(@tokens, start) { continue }
    end = standard_words_end(@tokens, start, @words)
    if end == start or end == @tokens.size or starts_clause(@tokens, end) { continue }
    if (any at in start + 1..=end { starts_detail(@known, at, [:call_sign, :unnumbered]) })
        or @name_end(end) is some(after) and @leads_call_sign(after) {
      for at in start..end { found.push(at) }
    }
  }

  found
}

pub fn looks_like_name(token: Token) -> Bool {
  token.is_capitalized()
    and not token.is_capitals()
    and not token.is_x_ray()
    and not token.is_number()
    and not english.is_small_word(token.key)
}

fn starts_sentence(tokens: [Token], at: Size) -> Bool {
  at == 0 or starts_clause(tokens, at) and not tokens[at].before.has(',')
}
