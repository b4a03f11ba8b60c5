// Finds the parts of a message that could pass for one of the brigade's words.
import ./brigade { LocalWord }
import ./details { Detail }
import ./english
import ./pauses { Span }
import ./tokens { Token, as_typed, can_continue_name, is_glued }
import ./vocabulary {
  Match, Phrase, Typed, Vocabulary, ends_in_road_type, is_rival, keys_of, voice_of,
}

// `heard_as` has the likeliest word first.
pub data Warning { span: Span, heard_as: List<LocalWord> }

pub fn Warning.describe(self, tokens: [Token]) -> Text {
  rivals = @heard_as.map(word => "{word.name} ({word.kind.label})").join(" or ")
  "{as_typed(tokens[@span.start..@span.end])} could be heard as {rivals}"
}

data Suspect { span: Span, found: Match }

// Whether it names at least one word, and each is the brigade's and isn't the one that was typed.
pub spec fn names_rivals(warning: Warning, tokens: [Token], words: [LocalWord]) -> Bool {
  warning.span.start < warning.span.end <= tokens.size
    and not warning.heard_as.is_empty()
    and every rival in warning.heard_as {
      words.has(rival)
        and keys_of(rival.tokens) != keys_of(tokens[warning.span.start..warning.span.end])
    }
}

spec fn has_rival(suspect: Suspect, tokens: [Token], words: [LocalWord]) -> Bool {
  suspect.span.start < suspect.span.end <= tokens.size
    and is_rival(suspect.found.word, keys_of(tokens[suspect.span.start..suspect.span.end]), words)
}

pub fn find_warnings(tokens: [Token], details: [Detail], vocabulary: Vocabulary) -> List<Warning> {
  claim every warning in result { names_rivals(warning, tokens, vocabulary.brigade.words) }

  suspects = find_suspects(tokens, details, vocabulary)
  kept = suspects.filter(suspect => not suspects.any(other => other.outranks(suspect)))
  var warnings = List<Warning>()
  for suspect in kept.sorted_by(each => (each.span.start, each.span.end, each.found.difference)) {
    invariant every warning in warnings { names_rivals(warning, tokens, vocabulary.brigade.words) }

    rival = vocabulary.brigade.words[suspect.found.word]
    if edit warnings.last() is some(last) and last.span == suspect.span {
      last.heard_as.push(rival)
    } else {
      warnings.push(Warning { span: suspect.span, heard_as: [rival] })
    }
  }

  warnings
}

// "Bill" and "Bill Road" are both like Bell Road, and that only needs saying once.
fn Suspect.outranks(self, other: Suspect) -> Bool {
  @found.word == other.found.word
    and @span.start < other.span.end
    and other.span.start < @span.end
    and @rank() < other.rank()
}

fn Suspect.rank(self) -> (Int, Int) { (@found.difference, @span.start - @span.end) }

// Tries each run of words, since a listener can't hear where one word stops and the next begins.
fn find_suspects(tokens: [Token], details: [Detail], vocabulary: Vocabulary) -> List<Suspect> {
  claim every suspect in result { has_rival(suspect, tokens, vocabulary.brigade.words) }

  voices = tokens.map(token => voice_of(token, vocabulary.brigade))
  var suspects = List<Suspect>()
  for start in 0..tokens.size {
    if not is_edge(tokens, details, start) { continue }

    // One more token than any listed word has lets "King Lake" be tried against "Kinglake".
    for end in start + 1..=min(tokens.size, start + vocabulary.most_tokens + 1) {
      if is_in_reference(details, end - 1) { break }
      if end - 1 > start
          and not can_continue_name(tokens, end - 1)
          and is_edge(tokens, details, end - 1) {
        break
      }

      words = tokens[start..end]
      if not is_edge(tokens, details, end) or are_small(words) { continue }

      voice = voices[start..end].flat_map(each => each)
      has_stem = ends_in_road_type(words) and not are_small(words[..words.size - 1])
      typed = Typed {
        phrase: Phrase { keys: keys_of(words), voice },
        stem: if has_stem { voice[..voice.size - 1] } else { none },
        is_name: details.any(
          detail => detail.kind is :name | :road | :call_sign
            and detail.start <= start
            and end <= detail.end
        ),
      }

      for found in vocabulary.matches(typed) {
        suspects.push(Suspect { span: Span { start, end }, found })
      }
    }
  }

  suspects
}

// Whether a phrase may start or end here. A listed name or a number is only judged as a whole.
fn is_edge(tokens: [Token], details: [Detail], at: Size) -> Bool {
  if at == 0 or at == tokens.size { return true }
  if tokens[at - 1].is_digits() and tokens[at].is_digits() and is_glued(tokens, at) { return false }
  not details.any(detail => detail.kind is :road | :call_sign and detail.is_split_at(at))
}

fn is_in_reference(details: [Detail], at: Size) -> Bool {
  details.any(detail => detail.kind is :map_reference and detail.has(at))
}

fn are_small(words: [Token]) -> Bool { words.all(token => english.is_small_word(token.key)) }
