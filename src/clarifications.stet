// Carries out the offers that were accepted.
import ./alphabet { Alphabet }
import ./details { Detail }
import ./offers { Risk, spelling, spells }
import ./pauses { Span }
import ./speech { Said, copied, printed, say_alone, to_text, typed }
import ./tokens { Token }

// What's said after a piece, to make a risky part of it clear.
pub type Clarification = spelling(at: Size, lines: List<Text>) | repetition(Span, List<Said>)

// Whether it gives the very letters and digits that it's about.
pub spec fn is_faithful(clarification: Clarification, tokens: [Token], alphabet: Alphabet) -> Bool {
  match clarification {
    :spelling(at, lines) => at < tokens.size and spells(lines, tokens[at].text, alphabet)
    :repetition(span, said) =>
      span.start <= span.end <= tokens.size and copied(said) == typed(tokens[span.start..span.end])
  }
}

// Whether they do all that was offered.
pub spec fn take_up(clarifications: [Clarification], risk: Risk) -> Bool {
  match risk.offer {
    :spell(positions) => every at in positions {
      any each in clarifications { each is :spelling(spelled, _) and spelled == at }
    }
    :say_again => any each in clarifications {
      each is :repetition(span, _) and span == risk.warning.span
    }
    :already_paused => true
  }
}

pub fn clarify(
  tokens: [Token],
  details: [Detail],
  risks: [Risk],
  alphabet: Alphabet,
) -> List<Clarification> {
  claim every each in result { is_faithful(each, tokens, alphabet) }
  claim every risk in risks { take_up(result, risk) }

  var clarifications = List<Clarification>()
  for risk in risks {
    span = risk.warning.span
    match risk.offer {
      :spell(positions) => for at in positions {
        is_call_sign = details.any(detail => detail.kind is :call_sign and detail.has(at))
        clarifications.push_unique(:spelling(at, spelling(tokens[at].text, alphabet, is_call_sign)))
      }
      :say_again =>
        clarifications.push(:repetition(span, say_alone(tokens, details, span.start, span.end)))
      :already_paused => {}
    }
  }

  clarifications
}

pub spec fn printed_clarification(clarification: Clarification, alphabet: Alphabet) -> [[u8]] {
  match clarification {
    :spelling(_, lines) => lines.map(line => line.bytes)
    :repetition(_, said) => ["I say again: ".bytes + printed(said, alphabet)]
  }
}

pub fn Clarification.lines(self, alphabet: Alphabet) -> List<Text> {
  claim result.map(line => line.bytes) == printed_clarification(self, alphabet)

  match self {
    :spelling(_, lines) => lines
    :repetition(_, said) => ["I say again: {to_text(said, alphabet)}"]
  }
}
