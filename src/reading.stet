// The spoken version of one message.
import ./alphabet { Alphabet }
import ./bars { Bar, find_bars, has_bars_out, late_signs, take_out_bars }
import ./brigade { LocalWord }
import ./clarifications {
  Clarification, clarify, is_faithful, printed_clarification, spell, take_up,
}
import ./details { Detail, runs_into_call_sign }
import ./english
import ./expansion { expand, is_expansion_of }
import ./line_breaks { is_unwrapping_of, unwrap_details }
import ./listed_names { has_mentions, is_typed_at }
import ./marks { find_marked, is_word, mark_for }
import ./numbers { are_unbroken, are_unmatched, is_break }
import ./offers { Risk, offer_for, phrase_key }
import ./pauses {
  Span, can_pause_at, cut_into_pieces, is_good_piece, is_inside_full_form, separates_numbers,
  shortest_end,
}
import ./positions { is_decimal_position, is_whole_then_decimal }
import ./read_back { Repeat, are_in_order, find_repeats, is_repeated, is_whole }
import ./recognition { Recognition, is_certain }
import ./rewrites { Rewrite }
import ./speech {
  Extra, Said, copied, copied_apart, extras, is_introduced, printed, say, shift_signs, things_in,
  to_text, typed, typed_apart,
}
import ./tokens { Extent, Token, is_glued, make_up, starts_clause }
import ./vocabulary { Vocabulary }
import ./warnings { find_warnings, is_risky, names_rivals, warns_of, warns_of_slips }

// What's said between two pauses.
pub data Piece {
  span: Span,
  said: List<Said>,
  clarifications: List<Clarification>,
  // Signs that are said by themselves after that, as in "20 | %".
  lone_signs: List<Said>,
}

pub data Reading {
  // The message has its bars taken out, some line breaks made into spaces, and then its short forms
  // put in full.
  without_bars: Rewrite,
  unwrapped: Rewrite,
  expansion: Rewrite,
  // These are of the text that comes of that.
  tokens: List<Token>,
  // Where each token is in the message as it was typed.
  typed_extents: List<Extent>,
  details: List<Detail>,
  risks: List<Risk>,
  // The positions of the words that are marked.
  marked: List<Size>,
  bars: List<Bar>,
  pieces: List<Piece>,
  repeats: List<Repeat>,
}

// `accepted` has the keys of the risks whose offers have been taken up, and `marks` has the words
// that are to be spelled anyway.
pub fn Reading.of(
  message: Str,
  vocabulary: Vocabulary,
  accepted: [Text],
  marks: [Text] = [],
) -> Reading {
  // Each run of bars becomes a space, and so may a line break. Apart from that only a listed short
  // form is replaced, and only by its own full form. Every letter and digit is then said once, in
  // order. Clarifications come on top of that.
  claim has_bars_out(result.without_bars, message)
  claim if not message.has('|') {
    result.without_bars.text == message and result.bars.is_empty()
  }

  claim is_unwrapping_of(result.unwrapped, result.without_bars.text)
  claim is_expansion_of(result.expansion, result.unwrapped.text, vocabulary.brigade.short_forms)
  claim make_up(result.tokens, result.expansion.text)
  claim result.pieces.flat_map(piece => copied(piece.said)) == typed(result.tokens)

  // Each piece says its own tokens. It's short, has no numbers that run together, and doesn't end
  // inside a full form, or inside a detail unless that gives way to a bar.
  claim every piece in result.pieces { is_sound(piece, result.tokens, result.details, result.bars) }

  // Wherever the bars are, nothing but a name, a road or a number is ever cut.
  claim every piece in result.pieces {
    every detail in result.details {
      if piece.span.end < result.tokens.size and detail.is_split_at(piece.span.end) {
        detail.kind is :name | :road | :number
      }
    }
  }

  // A piece only runs past a bar inside something else, or where there's no space.
  claim every piece in result.pieces {
    every bar in result.bars {
      if piece.span.start < bar.at < piece.span.end {
        is_held(result.tokens, result.details, bar.at)
      }
    }
  }

  // No piece ends inside one of the brigade's call signs.
  claim every word in vocabulary.brigade.words {
    if word.kind is :call_sign { is_never_split(word, result.tokens, result.pieces) }
  }

  // Nor does one end between a latitude and its longitude, whatever is around them.
  claim every start in 0..result.tokens.size {
    if is_decimal_position(result.tokens, start) {
      every piece in result.pieces { not start < piece.span.end < start + 4 }
    }
  }

  // However the details were guessed, a time or a square bracket between two numbers brings a
  // pause, unless both are inside brackets or are part of one listed name.
  claim every piece in result.pieces {
    has_no_break(piece.span, result.tokens, result.details, vocabulary.brigade.words)
  }

  // A word that's heard as a digit only shares a piece with the number before it inside a detail.
  claim every piece in result.pieces {
    every at in piece.span.start + 1..piece.span.end {
      if adds_digit(result.tokens, at, vocabulary.brigade.alphabet) {
        any detail in result.details { detail.is_split_at(at) }
      }
    }
  }

  // Where two numbers share a piece, "figures" or "time" is said between them.
  claim every piece in result.pieces {
    every at in piece.span.start + 1..piece.span.end {
      if is_between_numbers(result.tokens, result.details, at) {
        is_introduced(result.tokens, result.details, at)
      }
    }
  }

  claim every risk in result.risks {
    names_rivals(risk.warning, result.tokens, vocabulary.brigade.words)
  }

  // Each phrase that could pass for one of the brigade's words has a warning that names it.
  claim every word in vocabulary.brigade.words {
    every start in 0..result.tokens.size {
      every end in 0..=result.tokens.size {
        if is_risky(result.tokens, result.details, start, end, word, vocabulary.brigade) {
          any risk in result.risks { warns_of(risk.warning, word, start, end) }
        }
      }
    }
  }

  // A listed road or call sign warns of each other one that's a consonant away.
  claim every word in vocabulary.brigade.words {
    every start in 0..result.tokens.size {
      if word.kind is :road | :call_sign and is_typed_at(result.tokens, start, word) {
        warns_of_slips(
          result.risks.map(risk => risk.warning),
          result.tokens,
          Span { start, end: start + word.tokens.size },
          vocabulary.brigade,
        )
      }
    }
  }

  // An offer that's accepted is carried out, with the letters and digits that were typed.
  claim every risk in result.risks {
    if risk.is_accepted { is_clarified(risk, result.pieces, result.marked) }
  }

  // A word that's marked is spelled at the first chance and after no other piece, and is repeated
  // back.
  claim every at, token in result.tokens {
    result.marked.has(at)
      == (marks.has(mark_for(token)) and is_word(result.tokens, result.details, at))
  }

  claim every at in result.marked {
    is_spelled(at, result.tokens, result.details, result.pieces) and is_repeated(at, result.repeats)
  }

  claim every piece in result.pieces {
    every each in piece.clarifications {
      is_faithful(each, result.tokens, vocabulary.brigade.alphabet)
    }
  }

  // Every number and every detail is repeated back, whole and in order.
  claim every at, token in result.tokens {
    if token.is_numeric() or result.details.any(detail => detail.has(at)) {
      is_repeated(at, result.repeats)
    }
  }

  claim every repeat in result.repeats { is_whole(repeat, result.tokens, result.details) }
  claim are_in_order(result.repeats)

  without_bars = take_out_bars(message)
  unwrapped = unwrap_details(without_bars.text, vocabulary)
  found = expand(unwrapped.text, vocabulary)
  bars = find_bars(without_bars, found)
  typed_extents = without_bars.trace_back(unwrapped.trace_back(found.typed_extents))
  Recognition { expansion, tokens, details, .. } = take found
  risks = find_warnings(tokens, details, vocabulary).map(warning => {
    (key, offer) = (phrase_key(warning, tokens), offer_for(warning, tokens, details))
    Risk { warning, key, offer, is_accepted: accepted.has(key) and offer is not :already_paused }
  })

  marked = find_marked(tokens, details, marks)
  pieces = lay_out(
    tokens,
    details,
    bars,
    risks.filter(risk => risk.is_accepted),
    marked,
    vocabulary.brigade.alphabet,
  )

  // Each mention is a detail, and no piece ends inside one. Saying so keeps the proof quick.
  prove every word in vocabulary.brigade.words {
    if word.kind is :call_sign { is_never_split(word, tokens, pieces) }
  } by {
    mentions_stay_whole(word, tokens, details, bars, pieces)
  }

  prove every piece in pieces {
    has_no_break(piece.span, tokens, details, vocabulary.brigade.words)
  } by {
    breaks_get_pauses(piece.span, tokens, details, bars, vocabulary.brigade.words)
  }

  repeats = find_repeats(tokens, details, marked)
  Reading {
    without_bars,
    unwrapped,
    expansion,
    tokens,
    typed_extents,
    details,
    risks,
    marked,
    bars,
    pieces,
    repeats,
  }
}

// Bars never change what's recognized, warned of or repeated back, or which words are marked.
pub proof fn bars_only_pause(
  message: Str,
  vocabulary: Vocabulary,
  accepted: [Text],
  marks: [Text],
) {
  claim if Reading.of(message, vocabulary, accepted, marks) returns barred {
    if Reading.of(barred.without_bars.text, vocabulary, accepted, marks) returns plain {
      have_same_findings(barred, plain)
    }
  }
}

spec fn have_same_findings(first: Reading, second: Reading) -> Bool {
  first.tokens == second.tokens
    and first.details == second.details
    and first.risks == second.risks
    and first.marked == second.marked
    and first.repeats == second.repeats
}

spec fn is_held(tokens: [Token], details: [Detail], at: Size) -> Bool {
  0 < at < tokens.size
    and (is_glued(tokens, at) or is_inside_full_form(tokens, at) or any detail in details {
      detail.is_split_at(at) and match detail.kind {
        :name | :road | :number => false
        :leading_name => runs_into_call_sign(detail, details)
        :call_sign | :unnumbered | :map_reference | :code | :bracketed => true
      }
    })
}

spec fn has_no_break(span: Span, tokens: [Token], details: [Detail], words: [LocalWord]) -> Bool {
  every at in 1..tokens.size {
    if span.start < at < span.end and is_break(tokens, at) {
      any detail in details { detail.is_split_at(at) and is_certain(detail, tokens, words) }
    }
  }
}

proof fn breaks_get_pauses(
  span: Span,
  tokens: [Token],
  details: [Detail],
  bars: [Bar],
  words: [LocalWord],
) {
  require is_good_piece(tokens, details, bars, span)
  require every detail in details {
    is_certain(detail, tokens, words) or are_unbroken(tokens, detail.start, detail.end)
  }

  claim has_no_break(span, tokens, details, words)
}

// Whether a number is followed by a word such as "to", or by the brigade's word for a digit.
spec fn adds_digit(tokens: [Token], at: Size, alphabet: Alphabet) -> Bool {
  0 < at < tokens.size
    and tokens[at - 1].is_number()
    and not tokens[at].is_number()
    and (english.sounds_like_digit(tokens[at].key) or alphabet.has_digit_word(tokens[at].text))
}

// Whether there are two numbers here, going by how they're written or by a detail's edge.
spec fn is_between_numbers(tokens: [Token], details: [Detail], at: Size) -> Bool {
  if not 0 < at < tokens.size or is_glued(tokens, at) { return false }
  if are_unmatched(tokens[at - 1], tokens[at]) or is_whole_then_decimal(tokens, at) { return true }
  tokens[at - 1].is_number() and tokens[at].is_number() and any detail in details {
    detail.start == at or detail.end == at and tokens[at].is_digits()
  }
}

spec fn is_never_split(word: LocalWord, tokens: [Token], pieces: [Piece]) -> Bool {
  every start in 0..tokens.size {
    if is_typed_at(tokens, start, word) {
      every piece in pieces { not start < piece.span.end < start + word.tokens.size }
    }
  }
}

proof fn mentions_stay_whole(
  word: LocalWord,
  tokens: [Token],
  details: [Detail],
  bars: [Bar],
  pieces: [Piece],
) {
  require every piece in pieces { is_sound(piece, tokens, details, bars) }
  claim if word.kind is :call_sign and has_mentions(details, tokens, word) {
    is_never_split(word, tokens, pieces)
  }
}

spec fn is_sound(piece: Piece, tokens: [Token], details: [Detail], bars: [Bar]) -> Bool {
  is_good_piece(tokens, details, bars, piece.span)
    and copied(piece.lone_signs).is_empty()
    and copied(piece.said) == typed(tokens[piece.span.start..piece.span.end])
    and copied_apart(piece.said) == typed_apart(tokens, details, piece.span.start, piece.span.end)
    and (things_in(piece.said) <= 6
      or every at in piece.span.start + 1..piece.span.end { not can_pause_at(tokens, details, at) })
}

// Whether it's done straight after the piece in which the risky phrase ends.
spec fn is_clarified(risk: Risk, pieces: [Piece], marked: [Size]) -> Bool {
  any piece in pieces {
    piece.span.start < risk.warning.span.end <= piece.span.end
      and take_up(piece.clarifications, risk, marked)
  }
}

// Whether the word is spelled after its own piece alone, which ends as soon after it as it may.
spec fn is_spelled(at: Int, tokens: [Token], details: [Detail], pieces: [Piece]) -> Bool {
  opaque

  (any piece in pieces { piece.span.start <= at < piece.span.end })
    and every piece in pieces { spells_own(piece, at, tokens, details) }
}

spec fn spells_own(piece: Piece, at: Int, tokens: [Token], details: [Detail]) -> Bool {
  if not piece.span.start <= at < piece.span.end { return not spell(piece.clarifications, at) }
  spell(piece.clarifications, at) and ends_soon_after(piece.span, at, tokens, details)
}

spec fn ends_soon_after(span: Span, at: Int, tokens: [Token], details: [Detail]) -> Bool {
  every later in 1..tokens.size {
    if span.start <= at < later < span.end { not can_pause_at(tokens, details, later) }
  }
}

fn lay_out(
  tokens: [Token],
  details: [Detail],
  bars: [Bar],
  accepted: [Risk],
  marked: [Size],
  alphabet: Alphabet,
) -> List<Piece> {
  require every at in marked { at < tokens.size }
  claim result.flat_map(piece => copied(piece.said)) == typed(tokens)
  claim every piece in result { is_sound(piece, tokens, details, bars) }
  claim every risk in accepted {
    if 0 < risk.warning.span.end <= tokens.size { is_clarified(risk, result, marked) }
  }

  claim every at in marked { is_spelled(at, tokens, details, result) }

  claim every piece in result {
    every each in piece.clarifications { is_faithful(each, tokens, alphabet) }
  }

  wanted = accepted.map(risk => after_full_form(tokens, risk.warning.span.end))
    + marked.map(at => shortest_end(tokens, details, bars, at))
  spans = cut_into_pieces(tokens, details, wanted, bars)
  var pieces = List<Piece>(), first_signs = List<Extra>()
  for index, span in spans {
    invariant pieces.flat_map(piece => copied(piece.said))
      == typed(tokens[..if index == 0 { 0 } else { spans[index - 1].end }])
    invariant every risk in accepted {
      if index > 0 and 0 < risk.warning.span.end <= spans[index - 1].end {
        is_clarified(risk, pieces, marked)
      }
    }

    invariant every at in marked {
      if index > 0 and at < spans[index - 1].end {
        any piece in pieces { piece.span.start <= at < piece.span.end }
      }
    }

    invariant every at in marked {
      every piece in pieces { spells_own(piece, at, tokens, details) }
    }

    ending_here = accepted.filter(risk => span.start < risk.warning.span.end <= span.end)
    late = late_signs(tokens, details, bars, span.end)
    pieces.push(Piece {
      span,
      said: shift_signs(first_signs, say(tokens, details, span.start, span.end), late.extras.size),
      clarifications: clarify(tokens, details, span, ending_here, marked, alphabet),
      lone_signs: if late.stand_alone { extras(late.extras) } else { [] },
    })

    first_signs = if late.stand_alone { [] } else { late.extras }
  }

  pieces
}

fn after_full_form(tokens: [Token], at: Size) -> Size {
  var end = at
  while is_inside_full_form(tokens, end) { end += 1 }
  end
}

fn Piece.lines(self, alphabet: Alphabet) -> List<Text> {
  claim result.map(line => line.bytes) == printed_lines(self, alphabet)

  var lines: List<Text> = [to_text(@said, alphabet)]
  for clarification in @clarifications { lines += clarification.lines(alphabet) }
  if not @lone_signs.is_empty() { lines.push(to_text(@lone_signs, alphabet)) }
  lines
}

spec fn printed_lines(piece: Piece, alphabet: Alphabet) -> [[u8]] {
  [printed(piece.said, alphabet)]
    + piece.clarifications.flat_map(each => printed_clarification(each, alphabet))
    + if piece.lone_signs.is_empty() { [] } else { [printed(piece.lone_signs, alphabet)] }
}

// The reader pauses after each of these.
pub fn Reading.lines(self, alphabet: Alphabet) -> List<Text> {
  claim result.map(line => line.bytes) == @pieces.flat_map(piece => printed_lines(piece, alphabet))

  var lines = List<Text>()
  for piece in @pieces { lines += piece.lines(alphabet) }

  lines
}

// Returns each pair of neighbours that a pause keeps from running together, as in "2 / 4000".
pub fn Reading.separations(self) -> List<Text> {
  @pieces.filter_map(piece => {
    at = piece.span.start
    if at == 0 or not separates_numbers(@tokens, @details, at) or starts_clause(@tokens, at) {
      return none
    }

    "{@tokens[at - 1].text} / {@tokens[at].text}"
  })
}

// Returns the details that the listener should repeat, in order, and each only once.
pub fn Reading.read_back(self, alphabet: Alphabet) -> List<Text> {
  claim every repeat in @repeats {
    any item in result { item.bytes == printed(repeat.said, alphabet) }
  }

  claim every item in result {
    any repeat in @repeats { item.bytes == printed(repeat.said, alphabet) }
  }

  var items = List<Text>()
  for repeat in @repeats { items.push_unique(to_text(repeat.said, alphabet)) }
  items
}
