// Finds the details of a message: the parts that are said without a pause, and repeated back.
import ./brackets { find_bracketed, is_in_brackets }
import ./brigade { LocalWord }
import ./call_signs { find_call_signs, is_number_next, leads_call_sign }
import ./codes { find_codes }
import ./english
import ./listed_names {
  find_listed_names, has_mentions, is_mention, is_typed_at, standard_words_end,
}
import ./map_references { find_map_references, has_positions }
import ./numbers { are_unbroken, number_end }
import ./tokens { Token, can_continue_name, is_glued, starts_clause }

// `bracketed` is whatever the writer put in [square brackets], `name` is one that isn't listed, and
// `unnumbered` is a call sign that's typed without its number.
pub type Kind = call_sign | road | map_reference | bracketed | code | number | name | unnumbered

// The tokens from `start` up to `end`.
pub data Detail { kind: Kind, start: Size, end: Size }

pub fn Detail.has(self, at: Int) -> Bool { @start <= at < @end }

// Whether a pause before the token at `at` would fall inside it.
pub fn Detail.is_split_at(self, at: Int) -> Bool { @start < at < @end }

// Whether a detail of one of these kinds holds the token at `at`.
pub fn is_in_detail(details: [Detail], at: Int, kinds: [Kind] = Kind.all) -> Bool {
  details.any(detail => detail.has(at) and kinds.has(detail.kind))
}

// Whether a pause before the token at `at` would fall inside a detail of one of these kinds.
pub fn cuts_detail(details: [Detail], at: Int, kinds: [Kind] = Kind.all) -> Bool {
  details.any(detail => detail.is_split_at(at) and kinds.has(detail.kind))
}

// Whether a detail of one of these kinds starts with the token at `at`.
pub fn starts_detail(details: [Detail], at: Int, kinds: [Kind] = Kind.all) -> Bool {
  details.any(detail => detail.start == at and kinds.has(detail.kind))
}

// Whether a detail of one of these kinds ends just before the token at `at`.
pub fn follows_detail(details: [Detail], at: Int, kinds: [Kind] = Kind.all) -> Bool {
  details.any(detail => detail.end == at and kinds.has(detail.kind))
}

// Whether this name says whose call sign follows, as "St Andrews" does in "St Andrews Tanker 2".
pub fn Detail.is_start_of_call_sign(self, details: [Detail]) -> Bool {
  starts_detail(details, @end - 1, [:call_sign])
}

// Whether the writer may put a pause in it with a bar.
pub fn Detail.gives_way_to_bar(self, details: [Detail]) -> Bool {
  match @kind {
    :road | :number => true
    :name => not @is_start_of_call_sign(details)
    :call_sign | :unnumbered | :map_reference | :code | :bracketed => false
  }
}

// A run of capitalized words is more likely a heading than one name if it's longer than this.
const most_words_in_name = 4

// Whether the writer put all of it in square brackets, or it's one of the brigade's names.
pub spec fn is_certain(detail: Detail, tokens: [Token], words: [LocalWord]) -> Bool {
  is_in_brackets(detail, tokens) or any word in words { is_mention(detail, tokens, word) }
}

pub spec fn is_covered(at: Int, details: [Detail]) -> Bool {
  any detail in details { detail.start <= at < detail.end }
}

pub spec fn have_no_breaks(details: [Detail], tokens: [Token]) -> Bool {
  every detail in details { are_unbroken(tokens, detail.start, detail.end) }
}

// Details may overlap. In "Mount Bell 1", a road mustn't hide the call sign "Bell 1".
pub fn find_details(tokens: [Token], words: [LocalWord]) -> List<Detail> {
  claim every word in words {
    if word.kind is :road | :call_sign { has_mentions(result, tokens, word) }
  }

  claim has_positions(result, tokens)
  claim every at, token in tokens {
    if token.is_numeric() { is_covered(at, result) }
  }

  claim every detail in result {
    is_certain(detail, tokens, words) or are_unbroken(tokens, detail.start, detail.end)
  }

  listed = find_listed_names(tokens, words)
  call_signs = find_call_signs(tokens, words, listed)
  references = find_map_references(tokens, listed, call_signs)
  settled = listed + call_signs + references + find_bracketed(tokens)
  known = settled + find_codes(tokens, settled)
  known + other_details(tokens, known, words)
}

// Finds the numbers and the unlisted names among the tokens that aren't in a known detail.
fn other_details(tokens: [Token], known: [Detail], words: [LocalWord]) -> List<Detail> {
  claim have_no_breaks(result, tokens)
  claim every at, token in tokens {
    if token.is_numeric() { is_covered(at, known) or is_covered(at, result) }
  }

  var is_free = List.filled(tokens.size, true)
  for detail in known {
    invariant every at, free in is_free { free or is_covered(at, known) }

    if detail.kind is :name | :unnumbered { continue }
    for at in detail.start..detail.end { is_free[at] = false }
  }

  openings = opening_words(tokens, is_free, known, words)
  var found = List<Detail>(), start = 0
  while start < tokens.size {
    invariant every at, token in tokens {
      if at < start and token.is_numeric() { is_covered(at, known) or is_covered(at, found) }
    }

    var end = start + 1
    if is_free[start] and tokens[start].is_numeric() {
      end = amount_end(tokens, is_free, start)
      found.push(Detail { kind: :number, start, end })
    } else if is_free[start]
        and not openings.has(start)
        and name_end(tokens, is_free, known, start, words) is some(after) {
      end = after
      is_joined = leads_call_sign(tokens, known, end, words)
      found.push(Detail { kind: :name, start, end: if is_joined { end + 1 } else { end } })
    }

    start = end
  }

  found
}

// Returns the positions of the standard words that start a sentence and run on into a call sign, as
// in "Mayday Mayday Tanker 1". They look like a name, but don't say whose call sign it is.
fn opening_words(
  tokens: [Token],
  is_free: [Bool],
  known: [Detail],
  words: [LocalWord],
) -> List<Size> {
  var found = List<Size>()
  for start in 0..tokens.size {
    if not starts_sentence(tokens, start) { continue }
    end = standard_words_end(tokens, start, words)
    if end == start or end == tokens.size or starts_clause(tokens, end) { continue }
    if known.any(each => each.kind is :call_sign | :unnumbered and start < each.start <= end)
        or name_end(tokens, is_free, known, end, words) is some(after)
          and leads_call_sign(tokens, known, after, words) {
      for at in start..end { found.push(at) }
    }
  }

  found
}

// A number keeps the word that it counts, as in "4000 litres" or "3 crew".
fn amount_end(tokens: [Token], is_free: [Bool], start: Size) -> Size {
  claim are_unbroken(tokens, start, result)

  end = number_end(tokens, start)

  // The five in "two Five Mile Road" is spoken for.
  for at in start + 1..end {
    if not is_free[at] and not is_glued(tokens, at) { return at }
  }

  next = tokens.get(end) else return end
  is_counted = is_free[end]
    and not starts_clause(tokens, end)
    and not next.is_numeric()
    and not next.sounds_like_digit()
    and not (next.key == "over" and end + 1 == tokens.size)
    and (is_glued(tokens, end)
      or english.is_unit(next.key)
      or not english.is_small_word(next.key) and not looks_like_name(next))
  if not is_counted { return end }
  if end + 1 < tokens.size and tokens[end + 1].before == "/" and not tokens[end + 1].is_number() {
    return end + 2  // as in "40 km/h"
  }

  end + 1
}

fn name_end(
  tokens: [Token],
  is_free: [Bool],
  known: [Detail],
  start: Size,
  words: [LocalWord],
) -> Size? {
  claim if result is some(end) { are_unbroken(tokens, start, end) }

  var end = start
  while end < min(tokens.size, start + most_words_in_name)
      and is_free[end]
      and looks_like_name(tokens[end])
      // The full stop is part of "St. Kilda", but it ends "Main St."
      and (end == start
        or end == start + 1 and can_continue_name(tokens, end)
        or not starts_clause(tokens, end)) {
    end += 1
  }

  if end == start { return none }
  if end < tokens.size
      and (is_free[end] or starts_detail(known, end, [:code]))
      and is_label(tokens[end])
      and not starts_clause(tokens, end) {
    end += 1
  }

  // One word that starts a sentence could be "Send", but "Kangaroo Flat" is two even if a call
  // sign has taken the second.
  if end == start + 1
      and starts_sentence(tokens, start)
      and not (leads_call_sign(tokens, known, end, words)
        and looks_like_name(tokens[end])
        and not is_number_next(tokens, end)) {
    return none
  }

  if words.any(word => word.tokens.size == end - start and is_typed_at(tokens, start, word)) {
    return none  // It's a standard word with a capital.
  }

  end
}

fn looks_like_name(token: Token) -> Bool {
  token.is_capitalized()
    and not token.is_capitals()
    and not token.is_x_ray()
    and not token.is_number()
    and not english.is_small_word(token.key)
}

// As in "Sector B" and "Sector B2".
fn is_label(token: Token) -> Bool {
  (token.is_single_letter() or token.is_x_ray())
    and token.is_capitalized()
    and token.text != "I"
    and not token.is_number()
}

fn starts_sentence(tokens: [Token], at: Size) -> Bool {
  at == 0 or starts_clause(tokens, at) and not tokens[at].before.has(',')
}
