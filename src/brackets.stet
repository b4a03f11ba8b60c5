// Finds what the writer put in [square brackets].
import ./details { Detail }
import ./tokens { Token }

pub spec fn is_in_brackets(detail: Detail, tokens: [Token]) -> Bool {
  detail.start < detail.end <= tokens.size
    and tokens[detail.start].before.has('[')
    and tokens[detail.end - 1].after.has(']')
}

pub fn find_bracketed(tokens: [Token]) -> List<Detail> {
  claim every detail in result { detail.kind is :bracketed and is_in_brackets(detail, tokens) }

  var found = List<Detail>(), opened = List<Size>()
  for at, token in tokens {
    invariant every start in opened { start < at and tokens[start].before.has('[') }

    if token.before.has('[') { opened.grow_by(unpaired(token.before).opening, at) }
    if not token.after.has(']') { continue }
    for _ in 0..unpaired(token.after).closing {
      start = opened.pop() else break
      found.push(Detail { kind: :bracketed, start, end: at + 1 })
    }
  }

  found
}

data Brackets { closing: Size = 0, opening: Size = 0 }

// Counts the square brackets among these signs, leaving out any empty pair.
fn unpaired(signs: Str) -> Brackets {
  var brackets = Brackets {}
  for byte in signs.bytes {
    if byte == '[' { brackets.opening += 1 }
    if byte != ']' { continue }
    if brackets.opening > 0 { brackets.opening -= 1 } else { brackets.closing += 1 }
  }

  brackets
}
