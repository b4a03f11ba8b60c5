// Finds a dash or a slash that's between two six-figure references, and not inside one number.
//
// `is_glued` asks this, so that every later step reads such a sign as if it had spaces around it.
// The recognizers are built on `is_glued`, so they can't be asked here what a reference is. This
// module counts the figures for itself, and shares only `reference_words` with them.
import ./english
import ./reference_words { is_cue, is_zone_square, usual_figures }
import ./tokens { Token }

// As in "12 34 56".
const most_groups = 3

// As in "map 6528 GR" and "55H BE".
const most_leading_tokens = 3

// Whether that's what comes before the token at `at`, as it does before the 124 of
// "grid 123 456-124 457".
pub fn joins_references(tokens: [Token], at: Size) -> Bool {
  require 0 < at < tokens.size

  if not follows_join(tokens, at) { return false }
  var start = six_figures_before(tokens, at) else return false

  // The "456 124" of "123-456 124-457" is no reference, but each pair in "123 456-124 457-125 458"
  // is.
  while follows_join(tokens, start) { start = six_figures_before(tokens, start) else return false }
  if goes_on_from_figures(tokens, start) { return false }

  has_own_cue = is_cue(tokens[at]) or is_zone_square(tokens, min(at + 2, tokens.size))
  latest = if has_own_cue { min(at + most_leading_tokens, tokens.size) } else { at }
  has_cue = has_own_cue or follows_cue(tokens, start)
  any second in at..=latest { has_six_figures_at(tokens, second, has_cue) }
}

fn follows_join(tokens: [Token], at: Size) -> Bool {
  at > 0 and tokens[at].before is "-" | "–" | "/" and tokens[at - 1].is_digits()
}

// As the 813600 of "37.813600" does.
fn goes_on_from_figures(tokens: [Token], at: Size) -> Bool {
  0 < at < tokens.size
    and tokens[at].before is "." | ":"
    and tokens[at - 1].is_digits()
    and tokens[at].is_digits()
}

fn follows_cue(tokens: [Token], at: Size) -> Bool {
  tokens[..at].last_items(most_leading_tokens).any(is_cue)
}

// Returns where they start.
fn six_figures_before(tokens: [Token], end: Size) -> Size? {
  for start in max(end - most_groups, 0)..end {
    if are_six_figures(tokens[start..end], follows_cue(tokens, start)) { return start }
  }

  none
}

fn has_six_figures_at(tokens: [Token], start: Size, has_cue: Bool) -> Bool {
  any end in start + 1..=min(start + most_groups, tokens.size) {
    are_six_figures(tokens[start..end], has_cue)
      and not goes_on_from_figures(tokens, end)
      and (has_cue or not (tokens.get(end) is some(next) and english.is_common_unit(next.key)))
  }
}

// With no word such as "grid", they have to be written as "123456" or "123 456".
fn are_six_figures(groups: [Token], has_cue: Bool) -> Bool {
  groups.all(group => group.is_digits() and group.text.size * groups.size == usual_figures)
    and (has_cue or groups.size <= 2)
    and groups[1..].all(group => group.before.is_blank() or has_cue and group.before.trim() == ",")
}
