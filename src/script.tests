import ./samples { Part, message_of, wattle_flat }
import ./vocabulary { Vocabulary }

// Accepts every offer, or none.
fn script_for(messages: [Str], accepts: Bool) -> Text {
  local = Vocabulary.of(wattle_flat())
  readings = messages.map(message => {
    offered = Reading.of(message, local, []).risks.map(risk => risk.key)
    Frozen.of(Reading.of(message, local, if accepts { offered } else { [] }))
  })

  script_text(readings, Alphabet.standard())
}

test "a whole script" {
  expect script_for(["Tanker 2 4000 litres to Bell Rd, grid 123 456. Over.", " ", "Out."], true)
    == """
      MESSAGE 1

          Tanker two                                       (pause)
          figures four zero zero zero litres               (pause)
          to Bell Rd,                                      (pause)
          I spell Bell: Bravo Echo Lima Lima               (pause)
          grid one two three four five six.                (pause)
          Over.

        To be repeated back:
        [ ] Tanker two
        [ ] figures four zero zero zero litres
        [ ] Bell Rd
        [ ] grid one two three four five six

        Listen carefully:
         !  Bell Rd could be heard as Dell Road (road)

      MESSAGE 3

          Out.

      """
}

// The rest of this file plays a listener, who has only the finished script to go by.

const heard_digits = [
  "zero", "one", "two", "three", "four", "five", "six", "seven", "eight", "nine",
]

const not_copied = ["figures", "time", "decimal", "minus", "degrees"]
const spelling_words = ["Alpha", "Charlie", "Hotel", "Kilo", "Oscar"]

fn letters_and_digits(text: Str) -> Text {
  text.char_list()
    .filter(char => unicode.is_letter(char) or char.is_digit())
    .map(char => "{char}")
    .join("")
}

fn copy_word(word: Str) -> Text {
  if heard_digits.find(word) is some(digit) { return "{digit}" }
  if not_copied.has(word) { "" } else if spelling_words.has(word) { word[..1] } else { word }
}

// Returns what's written down for each piece. A long spelling goes on for two more lines.
fn copy_down(script: Str) -> List<Text> {
  var pieces = List<Text>(), lines_to_skip = 0
  for line in script.lines().filter(each => each.starts_with("    ")) {
    said = line.trim_suffix("(pause)").trim()
    if lines_to_skip > 0 {
      lines_to_skip -= 1
    } else if said.starts_with("I spell") or said.starts_with("I say again") {
      if said.ends_with(":") { lines_to_skip = 2 }
    } else {
      pieces.push(said.words().map(word => copy_word(letters_and_digits(word))).join(""))
    }
  }

  pieces
}

fn as_copied(typed: Str) -> Text {
  letters_and_digits(typed).replace("five", "5").replace("Alpha", "A")
}

test "a listener copies every digit and name, with no pause in a call sign or a reference" (
  parts: List<Part>,
  accepts: Bool,
) {
  pieces = copy_down(script_for([message_of(parts)], accepts))
  expect pieces.join("") == as_copied(message_of(parts))

  var pauses = List<Int>(), start = 0
  for piece in pieces { pauses.push((pauses.last() else 0) + piece.size) }
  for part in parts {
    end = start + as_copied(part.text).size
    if part.is_unbreakable { expect not pauses.any(pause => start < pause < end) }
    start = end
  }
}

test "any text makes a script that's safe to print" (message: Text, accepts: Bool) {
  script = script_for(["Bell{message}Road 5 {message}"], accepts)
  expect not script.chars.any(char => char != '\n' and char.is_unsafe_to_print())
}

test "a listener hears a pause at each bar, unless it's in a call sign or a reference" (
  parts: List<Part>,
  accepts: Bool,
) {
  // The commas keep one part from being taken for more of another.
  message = parts.map(part => part.text.replace(" ", " | ")).join(", and ")
  pieces = copy_down(script_for([message], accepts))
  expect pieces.join("") == as_copied(message)

  var pauses: List<Int> = [0], at = 0
  for piece in pieces { pauses.push(pauses[pauses.size - 1] + piece.size) }
  for part in parts {
    for index, word in part.text.words().list() {
      if index > 0 { expect pauses.has(at) != part.is_unbreakable }
      at += as_copied(word).size
    }

    at += "and".size
  }
}

test "no text gets a bar into the script" (first: Text, second: Text) {
  expect not script_for(["{first}|{second}|Bell|Road {first}|"], true).has('|')
}
