// Recognizes codes, such as the plate 1AB-2CD, whose letters are said with the spelling alphabet.
import ./details { Detail, cuts_detail, is_in_detail }
import ./english
import ./numbers { are_unbroken, is_break }
import ./ranges { range_at }
import ./tokens { Token, is_glued, is_initial, without_possessive }

// `known` has the listed names, map references, call signs and square brackets, whose letters are
// no code's. A digit of theirs can be, since "car 1ABC" starts as a call sign does.
pub fn find_codes(tokens: [Token], known: [Detail]) -> List<Detail> {
  claim every detail in result { are_unbroken(tokens, detail.start, detail.end) }
  claim every detail in result { detail.kind is :code }

  var found = List<Detail>(), start = 0
  while start < tokens.size {
    end = if is_later_group(tokens, known, start) { start + 1 } else { run_end(tokens, start) }
    run = tokens[start..end]
    if run.any(token => token.starts_with_digit())
        and not is_number_with_ending(run)
        and not is_middle_of_range(tokens, start, end)
        and any at in start..end { is_code_letters(tokens, at) and not is_taken(known, at) } {
      found.push(Detail { kind: :code, start, end: glued_digits_end(tokens, end) })
    }

    start = end
  }

  found
}

// The 456 in "grid 123 456-OVER" is spoken for.
fn is_later_group(tokens: [Token], known: [Detail], at: Size) -> Bool {
  at > 0 and tokens[at - 1].is_number() and tokens[at].is_digits() and cuts_detail(known, at)
}

// Returns the position after the capitals and digits that are joined by nothing or by hyphens.
fn run_end(tokens: [Token], start: Size) -> Size {
  require start < tokens.size
  claim start < result <= tokens.size and are_unbroken(tokens, start, result)

  var end = start + 1
  while end < tokens.size
      and tokens[end].before is "" | "-"
      and not is_break(tokens, end)
      and (every at in end - 1..=end { tokens[at].is_digits() or is_code_letters(tokens, at) }) {
    end += 1
  }

  end
}

// Takes in the rest of the number that a code ends with, as in "V2.5".
fn glued_digits_end(tokens: [Token], start: Size) -> Size {
  require 0 < start <= tokens.size
  claim are_unbroken(tokens, start - 1, result)

  var end = start
  while end < tokens.size
      and tokens[end - 1].is_digits()
      and tokens[end].is_digits()
      and is_glued(tokens, end) {
    end += 1
  }

  end
}

// The "1ST" of the plate 1ST-2CD is one token, as an ordinal is. The P of "2P.M." is in no code.
fn is_code_letters(tokens: [Token], at: Size) -> Bool {
  symbols = without_possessive(tokens[at].text).bytes
  symbols.all(byte => byte is 'A'..='Z' | '0'..='9')
    and not tokens[at].is_digits()
    and not is_initial(tokens, at)
}

// As in "20L", "2-3PM" and "21ST".
fn is_number_with_ending(run: [Token]) -> Bool {
  require not run.is_empty()

  last = run[run.size - 1]
  run[..run.size - 1].all(token => token.is_digits())
    and (last.starts_with_digit()
      or english.is_any_unit(without_possessive(last.text).lower_ascii()))
}

// As the "AM-2" of "10 AM-2 PM" and the "5L-2" of "1.5L-2.5L" are. All of "10AM-2PM" is a code.
fn is_middle_of_range(tokens: [Token], start: Size, end: Size) -> Bool {
  any at in start + 1..end {
    range_at(tokens, at) is some(range)
      and range.is_sure
      and (range.start < start or end < range.end)
  }
}

fn is_taken(details: [Detail], at: Size) -> Bool {
  is_in_detail(details, at, [:road, :call_sign, :map_reference, :bracketed])
}

// Whether the token is letters that are said as a code's.
pub fn is_spelled_in_code(tokens: [Token], details: [Detail], at: Size) -> Bool {
  require at < tokens.size

  is_code_letters(tokens, at) and is_in_detail(details, at, [:code]) and not is_taken(details, at)
}
