// The reading script: each message in pieces, with the details to be repeated back.
import unicode
import ./alphabet { Alphabet }
import ./reading { Reading }

// The pause marks line up here, unless a line is longer.
const pause_column = 48

// A message keeps its number from the editor, even if a blank one before it is left out.
pub fn script_text(readings: [Frozen<Reading>], alphabet: Alphabet) -> Text {
  claim every index, reading in readings {
    if not reading.pieces.is_empty() { result.contains(section(index + 1, reading, alphabet)) }
  }

  var text = ""
  for index, reading in readings {
    if reading.pieces.is_empty() { continue }
    if not text.is_empty() { text.push('\n') }
    text.add(section(index + 1, reading, alphabet))
  }

  text
}

// Each line is indented and whole, and all but the last have only spaces and a pause mark after
// them.
spec fn rows(lines: [Text], count: Int) -> [u8] {
  decreases count

  if not 0 < count <= lines.size { return [] }
  line = lines[count - 1]
  ending = if count == lines.size {
    "\n".bytes
  } else {
    repeated_byte(' ', max(pause_column - unicode.display_width(line), 0)) + " (pause)\n".bytes
  }

  rows(lines, count - 1) + "    ".bytes + line.bytes + ending
}

fn spoken_rows(lines: [Text]) -> Text {
  claim result.bytes == rows(lines, lines.size)

  var text = ""
  for index, line in lines {
    padding = " ".repeat(max(pause_column - unicode.display_width(line), 0))
    text.add(if index + 1 == lines.size { "    {line}\n" } else { "    {line}{padding} (pause)\n" })
  }

  text
}

fn section(number: Int, reading: Reading, alphabet: Alphabet) -> Text {
  claim result.starts_with("MESSAGE {number}\n\n{spoken_rows(reading.lines(alphabet))}")
  claim every item in reading.read_back(alphabet) { result.contains("  [ ] {item}\n") }

  var text = "MESSAGE {number}\n\n{spoken_rows(reading.lines(alphabet))}"
  read_back = reading.read_back(alphabet)
  if not read_back.is_empty() { text.add("\n  To be repeated back:\n") }
  for item in read_back { text.add("  [ ] {item}\n") }

  var cautions = List<Text>()
  for risk in reading.risks { cautions.push_unique(risk.warning.describe(reading.tokens)) }
  if not cautions.is_empty() { text.add("\n  Listen carefully:\n") }
  for caution in cautions { text.add("   !  {printable(caution)}\n") }
  text
}

fn printable(text: Str) -> Text {
  text.char_list()
    .map(char => if char.is_unsafe_to_print() or char.is_space() { " " } else { "{char}" })
    .join("")
}
