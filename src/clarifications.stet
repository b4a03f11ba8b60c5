// Carries out the offers that were accepted, and spells the words that are marked.
import ./alphabet { Alphabet }
import ./details { Detail, is_in_detail }
import ./offers { Risk }
import ./pauses { Span }
import ./speech { Said, copied, printed, say_alone, to_text, typed }
import ./spelling { spelling, spells }
import ./tokens { Token }

// What's said after a piece, to make a risky or a marked part of it clear.
pub type Clarification = spelling(at: Size, lines: List<Text>) | repetition(Span, List<Said>)

// Whether it gives the very letters and digits that it's about.
pub spec fn is_faithful(clarification: Clarification, tokens: [Token], alphabet: Alphabet) -> Bool {
  match clarification {
    :spelling(at, lines) => at < tokens.size and spells(lines, tokens[at].text, alphabet)
    :repetition(span, said) =>
      span.start <= span.end <= tokens.size and copied(said) == typed(tokens[span.start..span.end])
  }
}

pub spec fn spell(clarifications: [Clarification], at: Int) -> Bool {
  any each in clarifications { each is :spelling(spelled, _) and spelled == at }
}

// Whether they do all that was offered. A word that's marked is spelled for that reason instead.
pub spec fn take_up(clarifications: [Clarification], risk: Risk, marked: [Size]) -> Bool {
  match risk.offer {
    :spell(positions) => every at in positions { marked.has(at) or spell(clarifications, at) }
    :say_again => any each in clarifications {
      each is :repetition(span, _) and span == risk.warning.span
    }
    :already_paused => true
  }
}

// Returns what's said after the piece. `risks` are those that end in it, and `marked` has the
// position of each marked word in the message.
pub fn clarify(
  tokens: [Token],
  details: [Detail],
  piece: Span,
  risks: [Risk],
  marked: [Size],
  alphabet: Alphabet,
) -> List<Clarification> {
  claim every each in result { is_faithful(each, tokens, alphabet) }
  claim every risk in risks { take_up(result, risk, marked) }
  claim every at in marked { spell(result, at) == (piece.start <= at < piece.end) }

  var clarifications = List<Clarification>()
  for risk in risks {
    span = risk.warning.span
    match risk.offer {
      :spell(positions) => for at in positions {
        if not marked.has(at) {
          clarifications.push_unique(spelling_at(tokens, details, at, alphabet))
        }
      }
      :say_again =>
        clarifications.push(:repetition(span, say_alone(tokens, details, span.start, span.end)))
      :already_paused => {}
    }
  }

  for at in piece.start..piece.end {
    if not marked.has(at) { continue }

    // The words are spelled in the order that they're said, before anything is said again.
    place = clarifications.find_where(each => not (each is :spelling(other, _) and other < at))
    clarifications.insert(
      place else clarifications.size,
      spelling_at(tokens, details, at, alphabet),
    )
  }

  clarifications
}

fn spelling_at(tokens: [Token], details: [Detail], at: Size, alphabet: Alphabet) -> Clarification {
  claim result is :spelling(spelled, _) and spelled == at and is_faithful(result, tokens, alphabet)

  is_call_sign = is_in_detail(details, at, [:call_sign])
  :spelling(at, spelling(tokens[at].text, alphabet, is_call_sign))
}

pub spec fn printed_clarification(clarification: Clarification, alphabet: Alphabet) -> [[u8]] {
  match clarification {
    :spelling(_, lines) => lines.map(line => line.bytes)
    :repetition(_, said) => ["I say again: ".bytes + printed(said, alphabet)]
  }
}

pub fn Clarification.lines(self, alphabet: Alphabet) -> List<Text> {
  claim result.map(line => line.bytes) == printed_clarification(self, alphabet)

  match self {
    :spelling(_, lines) => lines
    :repetition(_, said) => ["I say again: {to_text(said, alphabet)}"]
  }
}
