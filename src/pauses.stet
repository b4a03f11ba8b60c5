// Cuts a message into pieces that are short enough to copy down.
import ./bars { Bar, has_bar_before }
import ./details { Detail, cuts_detail, follows_detail }
import ./english
import ./joins { joins_references }
import ./numbers { could_run_together }
import ./speech { amount_to_copy, total_size }
import ./tokens { Token, is_glued, starts_clause }

// The most words, digits and spelled letters that a listener is given at once.
pub const most_to_copy = 6

// The tokens from `start` up to `end`.
pub data Span { start: Size, end: Size }

// How well a pause would suit the place between two tokens. Where there's a choice, a piece ends
// where its length plus `bonus` is greatest.
table Gap   | bonus: Int {
  forbidden | 0
  awkward   | -4
  plain     | 0
  natural   | 3
  ideal     | 6
  required  | 0
}

// Whether the editor may put a pause of its own before the token at `at`.
pub fn can_pause_at(tokens: [Token], details: [Detail], at: Size) -> Bool {
  require 0 < at < tokens.size

  claim result
    or is_glued(tokens, at)
    or is_inside_full_form(tokens, at)
    or any detail in details { detail.start < at < detail.end }

  not is_glued(tokens, at) and not is_inside_full_form(tokens, at) and not cuts_detail(details, at)
}

// Whether the writer has asked for a pause before the token at `at`, and may have one.
pub fn pauses_at_bar(tokens: [Token], details: [Detail], bars: [Bar], at: Size) -> Bool {
  0 < at < tokens.size
    and has_bar_before(bars, at)
    and not is_glued(tokens, at)
    and not is_inside_full_form(tokens, at)
    and details.all(detail => not detail.is_split_at(at) or detail.gives_way_to_bar())
}

// Whether a full form holds the token at `at` to the one before. It can't if they'd be copied as
// one number, as "one to one" would.
pub fn is_inside_full_form(tokens: [Token], at: Size) -> Bool {
  0 < at < tokens.size
    and tokens[at].continues_full_form
    and not could_run_together(tokens[at - 1], tokens[at])
}

// Whether a pause is needed before the token at `at`, to keep two numbers apart.
pub fn separates_numbers(tokens: [Token], details: [Detail], at: Size) -> Bool {
  require 0 < at < tokens.size

  claim if not is_glued(tokens, at)
      and not details.any(detail => detail.is_split_at(at))
      and tokens[at - 1].is_number()
      and tokens[at].is_number() {
    result
  }

  can_pause_at(tokens, details, at) and could_run_together(tokens[at - 1], tokens[at])
}

// Whether there has to be a pause before the token at `at`, even with no bar.
fn needs_pause(tokens: [Token], details: [Detail], wanted: [Size], at: Size) -> Bool {
  can_pause_at(tokens, details, at)
    and (separates_numbers(tokens, details, at) or starts_clause(tokens, at) or wanted.has(at))
}

fn gap_at(tokens: [Token], details: [Detail], bars: [Bar], wanted: [Size], at: Size) -> Gap {
  require 0 < at <= tokens.size
  claim (result is :forbidden) == not can_end_at(tokens, details, bars, at)
  claim if pauses_at_bar(tokens, details, bars, at) { result is :required }
  claim if at == tokens.size or separates_numbers(tokens, details, at) { result is :required }
  claim if wanted.has(at) { result is :required | :forbidden }

  if at == tokens.size or pauses_at_bar(tokens, details, bars, at) { return :required }
  if not can_pause_at(tokens, details, at) { return :forbidden }
  if needs_pause(tokens, details, wanted, at) { return :required }

  // The A of "Car 1 A" doesn't lead into the next word.
  ends_call_sign = follows_detail(details, at, [:call_sign])
  if english.is_leading_word(tokens[at - 1].key) and not ends_call_sign
      or would_be_alone(tokens, details, bars, wanted, at) {
    return :awkward
  }

  if english.are_one_direction(tokens[at - 1].key, tokens[at].key) { return :awkward }
  starts_phrase = english.is_leading_word(tokens[at].key)
  ends_detail = follows_detail(details, at)
  if starts_phrase and ends_detail { return :ideal }
  if starts_phrase or ends_detail { return :natural }
  if tokens[at - 1].is_capitalized() and tokens[at].is_capitalized() { :awkward } else { :plain }
}

// Whether a piece that started at `start` could only be one word long.
fn would_be_alone(
  tokens: [Token],
  details: [Detail],
  bars: [Bar],
  wanted: [Size],
  start: Size,
) -> Bool {
  require start < tokens.size

  next = start + 1
  if next == tokens.size { return true }

  // A bar where there has to be a pause anyway mustn't move the pauses before it.
  if pauses_at_bar(tokens, details, bars, next) and not needs_pause(tokens, details, wanted, next) {
    return true
  }

  can_pause_at(tokens, details, next)
    and (starts_clause(tokens, next)
      or amount_to_copy(tokens, details, start, shortest_end(tokens, details, bars, next))
        > most_to_copy)
}

fn can_end_at(tokens: [Token], details: [Detail], bars: [Bar], at: Size) -> Bool {
  require 0 < at <= tokens.size

  at == tokens.size or can_pause_at(tokens, details, at) or pauses_at_bar(tokens, details, bars, at)
}

// Returns the first place after `start` where a piece may end.
pub fn shortest_end(tokens: [Token], details: [Detail], bars: [Bar], start: Size) -> Size {
  require start < tokens.size
  claim start < result <= tokens.size
  claim can_end_at(tokens, details, bars, result)
  claim every at in start + 1..result { not can_end_at(tokens, details, bars, at) }

  var end = start + 1
  while not can_end_at(tokens, details, bars, end) { end += 1 }

  end
}

pub spec fn is_good_piece(tokens: [Token], details: [Detail], bars: [Bar], piece: Span) -> Bool {
  piece.start < piece.end <= tokens.size
    // The pause after it isn't inside a full form. It's only inside a detail at a bar, and then
    // only in a name, a road or a number.
    and (piece.end == tokens.size or every detail in details {
      not detail.start < piece.end < detail.end
        or has_bar_before(bars, piece.end) and detail.gives_way_to_bar()
    })
    and not is_inside_full_form(tokens, piece.end)
    // Nor is it inside what's joined as a code is, whether or not that was taken for one.
    and (piece.end == tokens.size or not is_joined(tokens, piece.end))
    // It has no two numbers that could run together, unless they're parts of one thing.
    and (every at in piece.start + 1..piece.end { not separates_numbers(tokens, details, at) })
    // It doesn't run past a bar at which it may end.
    and (every at in piece.start + 1..piece.end { not pauses_at_bar(tokens, details, bars, at) })
    // It's short, or else there was nowhere to pause.
    and (total_size(tokens, details, piece.start, piece.end) <= 6
      or every at in piece.start + 1..piece.end { not can_pause_at(tokens, details, at) })
}

// The "to" in "4-to-6" has to be kept apart, so the joins of such a word don't count. Nor does a
// hyphen between two references.
spec fn is_joined(tokens: [Token], at: Size) -> Bool {
  0 < at < tokens.size
    and (tokens[at].before == "" or tokens[at].before == "-" and not joins_references(tokens, at))
    and not tokens[at - 1].sounds_like_digit()
    and not tokens[at].sounds_like_digit()
}

// Whether the pieces follow one another, from the first token up to `end`.
pub spec fn run_up_to(pieces: [Span], end: Int) -> Bool {
  (every index, piece in pieces {
    piece.start == if index == 0 { 0 } else { pieces[index - 1].end }
  }) and end == if pieces.is_empty() { 0 } else { pieces[pieces.size - 1].end }
}

// Whether it runs past none of these places, unless a pause isn't allowed there.
pub spec fn heeds(piece: Span, tokens: [Token], details: [Detail], wanted: [Size]) -> Bool {
  every at in 1..tokens.size {
    if piece.start < at < piece.end and wanted.has(at) { not can_pause_at(tokens, details, at) }
  }
}

// `wanted` has more places to pause at, where that's allowed.
pub fn cut_into_pieces(
  tokens: [Token],
  details: [Detail],
  wanted: [Size],
  bars: [Bar] = [],
) -> List<Span> {
  claim run_up_to(result, tokens.size)
  claim every piece in result { is_good_piece(tokens, details, bars, piece) }
  claim every piece in result { heeds(piece, tokens, details, wanted) }

  var pieces = List<Span>(), start = 0
  while start < tokens.size {
    end = piece_end(tokens, details, bars, wanted, start)
    pieces.push(Span { start, end })
    start = end
  }

  pieces
}

// Returns the best place to pause before the piece gets too long, or else the first that's allowed.
fn piece_end(tokens: [Token], details: [Detail], bars: [Bar], wanted: [Size], start: Size) -> Size {
  require start < tokens.size
  claim is_good_piece(tokens, details, bars, Span { start, end: result })
  claim heeds(Span { start, end: result }, tokens, details, wanted)

  var best = shortest_end(tokens, details, bars, start)
  var end = best, best_score = Int.min_value()
  while amount_to_copy(tokens, details, start, end) <= most_to_copy {
    invariant every at in start + 1..end { not separates_numbers(tokens, details, at) }

    gap = gap_at(tokens, details, bars, wanted, end)
    score = amount_to_copy(tokens, details, start, end) + gap.bonus
    if gap is :required { return end }
    if gap is not :forbidden and score >= best_score { (best, best_score) = (end, score) }
    end += 1
  }

  best
}
