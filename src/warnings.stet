// Finds the parts of a message that could pass for one of the brigade's words.
import ./brigade { Brigade, LocalWord }
import ./codes { is_spelled_in_code }
import ./details { Detail, cuts_detail, is_in_detail }
import ./english
import ./likeness { Word }
import ./listed_names { is_in_longer_name }
import ./pauses { Span }
import ./tokens { Token, as_typed, can_continue_name, is_glued }
import ./vocabulary {
  Match, Phrase, Typed, Vocabulary, are_one_consonant_apart, confusion_with, ends_in_road_type,
  is_rival, keys_of, phrase_of, voice_of,
}

// `heard_as` has the likeliest word first.
pub data Warning { span: Span, heard_as: List<LocalWord> }

// A word that's listed twice is named once, even if it's Dell Road and then Dell Rd.
pub fn Warning.describe(self, tokens: [Token]) -> Text {
  var named = Set<(Text, List<Text>)>(), rivals = List<Text>()
  for word in @heard_as {
    if named.add((word.kind.label, keys_of(word.tokens))) {
      rivals.push_unique("{word.name} ({word.kind.label})")
    }
  }

  "{as_typed(tokens[@span.start..@span.end])} could be heard as {rivals.join(" or ")}"
}

data Suspect { span: Span, found: Match }

// Whether it names at least one word, and each is the brigade's and isn't the one that was typed.
pub spec fn names_rivals(warning: Warning, tokens: [Token], words: [LocalWord]) -> Bool {
  warning.span.start < warning.span.end <= tokens.size
    and not warning.heard_as.is_empty()
    and every rival in warning.heard_as {
      words.has(rival)
        and keys_of(rival.tokens) != keys_of(tokens[warning.span.start..warning.span.end])
    }
}

spec fn has_rival(suspect: Suspect, tokens: [Token], words: [LocalWord]) -> Bool {
  suspect.span.start < suspect.span.end <= tokens.size
    and is_rival(suspect.found.word, keys_of(tokens[suspect.span.start..suspect.span.end]), words)
}

// Whether these tokens are a phrase that's worth comparing. It's within one clause, has no
// figures of a map reference or letters of a code, isn't cut out of a number or a local name, and
// isn't just words such as "to the".
spec fn is_phrase(tokens: [Token], details: [Detail], start: Int, end: Int) -> Bool {
  0 <= start < end <= tokens.size
    and is_edge(tokens, details, start)
    and is_edge(tokens, details, end)
    and (every at in start..end { is_open_to_mishearing(tokens, details, at) })
    and (every at in start..end { not is_spelled_in_code(tokens, details, at) })
    and (every at in start + 1..end {
      can_continue_name(tokens, at) or not is_edge(tokens, details, at)
    })
    and not are_small(tokens[start..end])
}

// A guess at a map reference can't hide a road, a call sign or a word such as "fifteen".
spec fn is_open_to_mishearing(tokens: [Token], details: [Detail], at: Size) -> Bool {
  (every detail in details { not (detail.kind is :map_reference and detail.has(at)) })
    or (any detail in details { detail.kind is :road | :call_sign and detail.has(at) })
    or at < tokens.size and english.number_rank(tokens[at].key) is not none
}

pub spec fn is_risky(
  tokens: [Token],
  details: [Detail],
  start: Int,
  end: Int,
  word: LocalWord,
  brigade: Brigade,
) -> Bool {
  opaque

  is_phrase(tokens, details, start, end)
    and end - start <= word.tokens.size + 1
    and confusion_of(tokens[start..end], word, brigade) is not none
}

fn confusion_of(typed: [Token], word: LocalWord, brigade: Brigade) -> Size? {
  confusion_with(phrase_of(typed, brigade), word, brigade)
}

// Whether it names this word, for some of these tokens.
pub spec fn warns_of(warning: Warning, word: LocalWord, start: Int, end: Int) -> Bool {
  warning.span.start < end and start < warning.span.end and warning.heard_as.has(word)
}

pub fn find_warnings(tokens: [Token], details: [Detail], vocabulary: Vocabulary) -> List<Warning> {
  claim every warning in result { names_rivals(warning, tokens, vocabulary.brigade.words) }
  claim every word in vocabulary.brigade.words {
    every start in 0..tokens.size {
      every end in 0..=tokens.size {
        if is_risky(tokens, details, start, end, word, vocabulary.brigade) {
          any warning in result { warns_of(warning, word, start, end) }
        }
      }
    }
  }

  claim every detail in details {
    warns_of_slips(
      result,
      tokens,
      Span { start: detail.start, end: detail.end },
      vocabulary.brigade,
    )
  }

  spans = spans_of(details)
  suspects = find_suspects(tokens, details, vocabulary) + near_names(tokens, spans, vocabulary)
  grouped(without_repeats(suspects), tokens, vocabulary.brigade.words)
}

// Whether the tokens are this word, and aren't only part of a longer name.
pub spec fn is_whole_name(
  tokens: [Token],
  span: Span,
  word: LocalWord,
  words: [LocalWord],
) -> Bool {
  opaque

  span.start < span.end <= tokens.size
    and keys_of(tokens[span.start..span.end]) == keys_of(word.tokens)
    and not is_in_longer_name(tokens, span.start, span.end, words)
}

pub spec fn warns_of_slips(
  warnings: [Warning],
  tokens: [Token],
  span: Span,
  brigade: Brigade,
) -> Bool {
  every word in brigade.words {
    if is_whole_name(tokens, span, word, brigade.words) {
      every other in brigade.words {
        if are_one_consonant_apart(word, other, brigade) {
          any warning in warnings { warns_of(warning, other, span.start, span.end) }
        }
      }
    }
  }
}

spec fn has_near_names(suspects: [Suspect], tokens: [Token], span: Span, brigade: Brigade) -> Bool {
  every word in brigade.words {
    if is_whole_name(tokens, span, word, brigade.words) {
      every position, other in brigade.words {
        if are_one_consonant_apart(word, other, brigade) {
          any each in suspects { each.span == span and each.found.word == position }
        }
      }
    }
  }
}

// Judges each listed name that's typed, whatever it overlaps, and more strictly than other text.
fn near_names(tokens: [Token], spans: [Span], vocabulary: Vocabulary) -> List<Suspect> {
  claim every suspect in result { has_rival(suspect, tokens, vocabulary.brigade.words) }
  claim every span in spans { has_near_names(result, tokens, span, vocabulary.brigade) }

  var suspects = List<Suspect>()
  for span in spans { suspects += near_names_at(tokens, span, vocabulary) }

  suspects
}

fn near_names_at(tokens: [Token], span: Span, vocabulary: Vocabulary) -> List<Suspect> {
  claim every suspect in result { has_rival(suspect, tokens, vocabulary.brigade.words) }
  claim has_near_names(result, tokens, span, vocabulary.brigade)

  near = vocabulary.near_names(tokens[span.start..span.end])
  if near.is_empty() or is_in_longer_name(tokens, span.start, span.end, vocabulary.brigade.words) {
    return []
  }

  near.map(found => Suspect { span, found })
}

// A call sign is found once for each listed one that it's like, but only needs judging once.
fn spans_of(details: [Detail]) -> List<Span> {
  claim every detail in details {
    any span in result { span.start == detail.start and span.end == detail.end }
  }

  var spans = List<Span>()
  for detail in details {
    spans.push_unique(Span { start: detail.start, end: detail.end })
  }

  spans
}

// Makes one warning for each phrase.
fn grouped(suspects: [Suspect], tokens: [Token], words: [LocalWord]) -> List<Warning> {
  proved require every suspect in suspects { has_rival(suspect, tokens, words) }
  claim every warning in result { names_rivals(warning, tokens, words) }
  claim every suspect in suspects { is_reported(suspect, result, words) }

  in_order = suspects.sorted_by(each => (each.span.start, each.span.end, each.found.difference))
  var warnings = List<Warning>()
  for at, suspect in in_order {
    invariant every done in in_order[..at] { is_reported(done, warnings, words) }

    rival = words[suspect.found.word]
    if edit warnings.last() is some(last) and last.span == suspect.span {
      last.heard_as.push(rival)
    } else {
      warnings.push(Warning { span: suspect.span, heard_as: [rival] })
    }
  }

  warnings
}

spec fn is_reported(suspect: Suspect, warnings: [Warning], words: [LocalWord]) -> Bool {
  suspect.found.word < words.size and any warning in warnings {
    warning.span == suspect.span and warning.heard_as.has(words[suspect.found.word])
  }
}

// "Bill" and "Bill Road" are both like Bell Road, and that only needs saying once. A suspect only
// gives way to one that's kept, or else a phrase could be left with no warning.
fn without_repeats(suspects: [Suspect]) -> List<Suspect> {
  claim every each in result { suspects.has(each) }
  claim every suspect in suspects {
    any each in result { each == suspect or each.outranks(suspect) }
  }

  in_order = suspects.sorted_by(each => each.rank())
  var kept = List<Suspect>()
  for at, suspect in in_order {
    invariant every done in in_order[..at] {
      any each in kept { each == done or each.outranks(done) }
    }

    if not kept.any(other => other.outranks(suspect)) { kept.push_unique(suspect) }
  }

  kept
}

fn Suspect.outranks(self, other: Suspect) -> Bool {
  @found.word == other.found.word
    and @span.start < other.span.end
    and other.span.start < @span.end
    and @rank() < other.rank()
}

fn Suspect.rank(self) -> (Int, Int) { (@found.difference, @span.start - @span.end) }

spec fn has_suspects(
  suspects: [Suspect],
  tokens: [Token],
  details: [Detail],
  start: Int,
  end: Int,
  brigade: Brigade,
) -> Bool {
  every position, word in brigade.words {
    if is_risky(tokens, details, start, end, word, brigade) {
      any each in suspects {
        each.span.start == start and each.span.end == end and each.found.word == position
      }
    }
  }
}

// Tries each run of words, since a listener can't hear where one word stops and the next begins.
fn find_suspects(tokens: [Token], details: [Detail], vocabulary: Vocabulary) -> List<Suspect> {
  claim every suspect in result { has_rival(suspect, tokens, vocabulary.brigade.words) }
  claim every start in 0..tokens.size {
    every end in 0..=tokens.size {
      has_suspects(result, tokens, details, start, end, vocabulary.brigade)
    }
  }

  voices = tokens.map(token => voice_of(token, vocabulary.brigade))
  var suspects = List<Suspect>()
  for start in 0..tokens.size {
    invariant every done in 0..start {
      every end in 0..=tokens.size {
        has_suspects(suspects, tokens, details, done, end, vocabulary.brigade)
      }
    }

    suspects += suspects_from(start, tokens, voices, details, vocabulary)
  }

  suspects
}

// `voices` has an item for each token, so that none is sounded out twice.
fn suspects_from(
  start: Size,
  tokens: [Token],
  voices: [List<Word>],
  details: [Detail],
  vocabulary: Vocabulary,
) -> List<Suspect> {
  require start < tokens.size
  proved require voices == tokens.map(token => voice_of(token, vocabulary.brigade))
  claim every suspect in result { has_rival(suspect, tokens, vocabulary.brigade.words) }
  claim every end in 0..=tokens.size {
    has_suspects(result, tokens, details, start, end, vocabulary.brigade)
  }

  var suspects = List<Suspect>()
  if not is_edge(tokens, details, start) { return suspects }

  // One more token than any listed word has lets "King Lake" be tried against "Kinglake".
  for last in start..min(tokens.size, start + vocabulary.most_tokens + 1) {
    invariant every done in 0..=last {
      has_suspects(suspects, tokens, details, start, done, vocabulary.brigade)
    }

    if is_in_reference(tokens, details, last) or is_spelled_in_code(tokens, details, last) { break }
    if last > start and not can_continue_name(tokens, last) and is_edge(tokens, details, last) {
      break
    }

    end = last + 1
    words = tokens[start..end]
    if not is_edge(tokens, details, end) or are_small(words) { continue }

    voice = voices[start..end].flat_map(each => each)
    proof flat_map_same(
      voices[start..end],
      each => each,
      words,
      token => voice_of(token, vocabulary.brigade),
    )
    has_stem = ends_in_road_type(words) and not are_small(words[..words.size - 1])
    typed = Typed {
      phrase: Phrase { keys: keys_of(words), voice },
      stem: if has_stem { voice[..voice.size - 1] } else { none },
      is_name: details.any(
        detail => detail.kind is :name | :leading_name | :unnumbered | :road | :call_sign
          and detail.start <= start
          and end <= detail.end
      ),
    }

    suspects += vocabulary.matches(typed).map(found => Suspect { span: Span { start, end }, found })
  }

  suspects
}

// Whether a phrase may start or end here. A listed name or a number is only judged as a whole.
fn is_edge(tokens: [Token], details: [Detail], at: Size) -> Bool {
  if at == 0 or at == tokens.size { return true }
  if tokens[at - 1].is_digits() and tokens[at].is_digits() and is_glued(tokens, at) { return false }
  not cuts_detail(details, at, [:road, :call_sign])
}

// A reference is said a figure at a time, apart from any word such as "fifteen" that was typed.
fn is_in_reference(tokens: [Token], details: [Detail], at: Size) -> Bool {
  is_in_detail(details, at, [:map_reference])
    and not is_in_detail(details, at, [:road, :call_sign])
    and english.number_rank(tokens[at].key) is none
}

fn are_small(words: [Token]) -> Bool { words.all(token => english.is_small_word(token.key)) }
