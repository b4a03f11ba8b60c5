// The reading script: each message in pieces, with the details to be repeated back.
import unicode
import ./alphabet { Alphabet }
import ./reading { Reading }

// The pause marks line up here, unless a line is longer.
const pause_column = 48

// A message keeps its number from the editor, even if a blank one before it is left out.
pub fn script_text(readings: [Frozen<Reading>], alphabet: Alphabet) -> Text {
  var sections = List<Text>()
  for index, reading in readings {
    if not reading.pieces.is_empty() { sections.push(section(index + 1, reading, alphabet)) }
  }

  sections.join("\n")
}

fn section(number: Int, reading: Reading, alphabet: Alphabet) -> Text {
  var text = "MESSAGE {number}\n\n"
  lines = reading.lines(alphabet)
  for index, line in lines {
    is_last = index + 1 == lines.size
    text.add(
      if is_last { "    {line}\n" } else { "    {unicode.pad_end(line, pause_column)} (pause)\n" }
    )
  }

  read_back = reading.read_back(alphabet)
  if not read_back.is_empty() { text.add("\n  To be repeated back:\n") }
  for item in read_back { text.add("  [ ] {item}\n") }

  var cautions = List<Text>()
  for risk in reading.risks { cautions.push_unique(risk.warning.describe(reading.tokens)) }
  if not cautions.is_empty() { text.add("\n  Listen carefully:\n") }
  for caution in cautions { text.add("   !  {on_one_line(caution)}\n") }
  text
}

fn on_one_line(text: Str) -> Text {
  text.char_list()
    .map(char => if char.is_unsafe_to_print() or char.is_space() { " " } else { "{char}" })
    .join("")
}
