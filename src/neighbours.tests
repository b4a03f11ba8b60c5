// Puts a number beside something that could be copied as more of it.
import ./alphabet { Alphabet }
import ./english { Digit }
import ./samples { said_for }
import ./tokens { tokenize }

type Letter = u8 where 'a' <= it <= 'z'
type Letters = List<Letter> where it.size <= 6

test "whatever a brigade says for a digit, it isn't said next to a number" (
  digit: Digit,
  letters: Letters,
) {
  own = "z{letters.map(letter => "{Char(letter)}").join("")}x"
  list = "[call signs]\nTanker 1\n[alphabet]\n{digit} = {own}"
  for word in [own, own.upper_ascii(), Text("to"), Text("for")] {
    spelled = word.char_list().map(letter => Alphabet.standard().word_for(letter)).join(" ")
    for sign in [" ", "-"] {
      // Capitals that are joined to digits are a code, so they aren't said as that word at all.
      makes_code = sign == "-" and word == own.upper_ascii()
      for number in ["17", "seventeen", "Tanker 1", "Tanker 7", "grid 123 456"] {
        said = said_for("{number}{sign}{word} left", list)
        if makes_code and number is not "seventeen" | "grid 123 456" {
          expect said.replace(" | left", " left") == "{said_for(number, list)} {spelled} left"
        } else {
          expect said.ends_with(" | {word} left")
        }
      }

      expect said_for("{word}{sign}seventeen", list) == "{word} | seventeen"
      if makes_code {
        expect said_for("{word}-17", list) == spelled + said_for("17", list).trim_prefix("figures")
      } else {
        expect said_for("{word}{sign}17", list).starts_with("{word} figures ")
      }
    }
  }
}

const signs = "!\"#$%&'()*+,-./:;<=>?@[\\]^_\{}~–—’°×\u{2011}\u{2212}\u{2032}\u{2033}"

// Whether a listener hears a pause or another word after the first `count` words of numbers.
fn is_apart_after(count: Int, said: Str) -> Bool {
  words = tokenize(said.replace("|", "pause"))
  var heard = 0
  for at, word in words {
    if word.is_number() { heard += 1 }
    if heard == count { return not words[at + 1].is_number() }
  }

  panic("a number wasn't said")
}

// As in "twenty-five", "4,000" and "14:30", or the halves of a reference.
fn is_one_thing(first: Str, between: Str, second: Str) -> Bool {
  first == "456" and second == "400" or match between {
    "-" => first == "twenty" and second == "five"
    "," => first is "1" | "14" and second == "400"
    ":" => first is "1" | "14" | "Tanker 1" | "Tanker 14" and second == "30"
    else => false
  }
}

test "no sign between two numbers lets them run together, however it's spaced" {
  first = each(
    "1",
    "14",
    "456",
    "two",
    "twenty",
    "fifteen",
    "Tanker 1",
    "Tanker 14",
    "Tanker two",
    "grid 123 456",
  )
  count = tokenize(first)
    .sum(token => if token.is_digits() { token.text.size } else { Int(token.is_number()) })
  var joined = List<Text>()
  for second in ["6", "30", "400", "five", "forty"] {
    for sign in signs.chars {
      for between in ["{sign}", "{sign} ", " {sign}", " {sign} "] {
        message = "{first}{between}{second}"
        if tokenize(message).last()?.text != second { continue }  // "two'five" is one word.
        if not is_one_thing(first, between, second)
            and not is_apart_after(count, said_for(message, "[call signs]\nTanker 1")) {
          joined.push(message)
        }
      }
    }
  }

  expect joined.join("   ") == ""
}

test "a number in words that's finished doesn't take the next one" {
  hundreds = each("", "one hundred ", "one hundred and ", "two thousand ", "two thousand and ")
  tens = each("", "twenty ")
  next = each("three", "thirteen", "thirty", "three hundred")

  // "Two three" is how a writer says 23 a digit at a time.
  if "{hundreds}{tens}{next}" == "three" { return }
  expect said_for("{hundreds}{tens}two {next}").ends_with("two | {next}")
}

test "a number is kept apart from a word that the brigade says for a digit" {
  expect said_for("Tanker 1 tree down") == "Tanker one | tree down"
  expect said_for("1 tree") == "figures one | tree"
  expect said_for("a tree two km up") == "a tree | two km up"
  expect said_for("4-to-6 crew") == "figures four | to figures six crew"
}

test "something is said between numbers that only a sign keeps apart" {
  expect said_for("two-three crew") == "two dash three crew"
  expect said_for("twenty-thirty") == "twenty dash thirty"
  expect said_for("two (three) crew") == "two | (three) crew"
  expect said_for(`37°48'19"`) == "figures tree seven degrees four eight minutes one nine seconds"
  expect said_for("12'6") == "figures one two apostrophe six"
  expect said_for("112,114,116") == "figures one one two comma one one four comma one one six"
  expect said_for("Tanker 1,200") == "Tanker one comma two zero zero"
  expect said_for("grid 124 456,400") == "grid one two four four five six comma four zero zero"
  expect said_for("tanker 14:15") == "tanker time one four one five"
}

expect said_for("one hundred and two three crew") == "one hundred and two | three crew"
