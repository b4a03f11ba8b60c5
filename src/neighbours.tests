// Puts a number beside something that could be copied as more of it.
import ./english { Digit }
import ./samples { said_for }

type Letter = u8 where 'a' <= it <= 'z'
type Letters = List<Letter> where it.size <= 6

test "whatever a brigade says for a digit, it isn't said next to a number" (
  digit: Digit,
  letters: Letters,
) {
  own = "z{letters.map(letter => "{Char(letter)}").join("")}x"
  list = "[call signs]\nTanker 1\n[alphabet]\n{digit} = {own}"
  for word in [own, own.upper_ascii(), Text("to"), Text("for")] {
    for sign in [" ", "-"] {
      for number in ["17", "seventeen", "Tanker 1", "Tanker 7", "grid 123 456"] {
        expect said_for("{number}{sign}{word} left", list).ends_with(" | {word} left")
      }

      expect said_for("{word}{sign}seventeen", list) == "{word} | seventeen"
      expect said_for("{word}{sign}17", list).starts_with("{word} figures ")
    }
  }
}
