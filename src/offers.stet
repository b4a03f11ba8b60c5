// What the editor offers to do about a warning.
import ./details { Detail, cuts_detail, is_in_detail }
import ./english
import ./pauses { separates_numbers }
import ./tokens { Token }
import ./vocabulary { keys_of }
import ./warnings { Warning }

pub type Offer =
  | spell(positions: List<Size>)  // these tokens
  | say_again  // Spelling can't tell Pumper 5 from Pumper 9, or Bell Road from Bell Street.
  | already_paused  // It's only risky as one phrase, and a pause breaks that up.

pub fn offer_for(warning: Warning, tokens: [Token], details: [Detail]) -> Offer {
  claim if result is :spell(positions) {
    not positions.is_empty()
      and every at in positions { warning.span.start <= at < warning.span.end }
  }

  (start, end) = (warning.span.start, warning.span.end)
  if any at in start + 1..end { separates_numbers(tokens, details, at) } { return :already_paused }

  var positions = List<Size>()
  for at in start..end {
    token = tokens[at]
    is_shared = warning.heard_as.all(rival => rival.tokens.any(other => other.key == token.key))
    is_type = at > start and english.is_road_type(token.key) and not is_in_name(details, at)
    if token.figure_count() == 0 and not is_shared and not is_type { positions.push(at) }
  }

  if positions.is_empty() { :say_again } else { :spell(positions) }
}

// Whether it's a word of the name itself, as Grove is in Old Grove Road.
fn is_in_name(details: [Detail], at: Size) -> Bool {
  is_in_detail(details, at, [:call_sign]) or cuts_detail(details, at + 1, [:road])
}

// Identifies the risky phrase, so that one choice covers it in every message.
pub fn phrase_key(warning: Warning, tokens: [Token]) -> Text {
  keys_of(tokens[warning.span.start..warning.span.end]).join(" ")
}

// A warning, and what's offered for it.
pub data Risk { warning: Warning, key: Text, offer: Offer, is_accepted: Bool }

pub fn Risk.is_open(self) -> Bool { not @is_accepted and @offer is not :already_paused }
