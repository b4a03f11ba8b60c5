// Splits a message up and finds its details. Every step that needs those gets them from here.
import ./brackets { find_bracketed, is_in_brackets }
import ./brigade { LocalWord }
import ./call_signs { find_call_signs }
import ./codes { find_codes }
import ./details { Detail, have_no_breaks, is_covered, lead_call_signs }
import ./listed_names { find_listed_names, has_mentions, is_mention }
import ./map_references { find_map_references, has_positions }
import ./names { Leftovers }
import ./numbers { are_unbroken }
import ./quantities { amount_end }
import ./rewrites { Rewrite }
import ./tokens { Extent, Token, tokenize }
import ./vocabulary { Vocabulary }

pub data Recognition {
  // The tokens are of this one's text.
  expansion: Rewrite,
  tokens: List<Token>,
  details: List<Detail>,
  // Where each token was before its short form, if any, was put in full.
  typed_extents: List<Extent>,
}

pub fn Recognition.of(take expansion: Rewrite, vocabulary: Vocabulary) -> Recognition {
  full_forms = expansion.swaps().map(swap => swap.read)
  tokens = tokenize(expansion.text, vocabulary.brigade.alphabet, vocabulary.owners, full_forms)
  details = find_details(tokens, vocabulary.brigade.words)
  typed_extents = expansion.trace_back(tokens.map(token => token.extent()))
  Recognition { expansion, tokens, details, typed_extents }
}

// Returns the position of the first token that was typed at this offset or after it.
pub fn Recognition.token_from(self, offset: Size) -> Size {
  @typed_extents.partition_point(word => word.start < offset)
}

// The surer kinds come first, and the rest are found in what those leave.
//
// Details may overlap. In "Mount Bell 1", a road mustn't hide the call sign "Bell 1".
pub fn find_details(tokens: [Token], words: [LocalWord]) -> List<Detail> {
  claim every word in words {
    if word.kind is :road | :call_sign { has_mentions(result, tokens, word) }
  }

  claim has_positions(result, tokens)
  claim every at, token in tokens {
    if token.is_numeric() { is_covered(at, result) }
  }

  claim every detail in result {
    is_certain(detail, tokens, words) or are_unbroken(tokens, detail.start, detail.end)
  }

  claim lead_call_signs(result, result)

  listed = find_listed_names(tokens, words)
  call_signs = find_call_signs(tokens, words, listed)
  references = find_map_references(tokens, listed, call_signs)
  settled = listed + call_signs + references + find_bracketed(tokens)
  known = settled + find_codes(tokens, settled)
  known + numbers_and_names(tokens, known, words)
}

// Whether the writer put all of it in square brackets, or it's one of the brigade's names.
pub spec fn is_certain(detail: Detail, tokens: [Token], words: [LocalWord]) -> Bool {
  is_in_brackets(detail, tokens) or any word in words { is_mention(detail, tokens, word) }
}

// Finds the numbers and the unlisted names among the tokens that aren't in a known detail.
fn numbers_and_names(tokens: [Token], known: [Detail], words: [LocalWord]) -> List<Detail> {
  claim have_no_breaks(result, tokens) and lead_call_signs(result, known)
  claim every at, token in tokens {
    if token.is_numeric() { is_covered(at, known) or is_covered(at, result) }
  }

  var is_free = List.filled(tokens.size, true)
  for detail in known {
    invariant every at, free in is_free { free or is_covered(at, known) }

    // A call sign with no number may be part of a longer name.
    if detail.kind is :unnumbered { continue }
    for at in detail.start..detail.end { is_free[at] = false }
  }

  leftovers = Leftovers { tokens, known, is_free, words }
  openings = leftovers.opening_words()
  var found = List<Detail>(), start = 0
  while start < tokens.size {
    invariant every at, token in tokens {
      if at < start and token.is_numeric() { is_covered(at, known) or is_covered(at, found) }
    }

    var end = start + 1
    if is_free[start] and tokens[start].is_numeric() {
      end = amount_end(tokens, is_free, start)
      found.push(Detail { kind: :number, start, end })
    } else if is_free[start]
        and not openings.has(start)
        and leftovers.name_at(start) is some(name) {
      end = name.end
      found.push(name)
    }

    start = end
  }

  found
}
