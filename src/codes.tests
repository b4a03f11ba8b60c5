import ./reading { Reading }
import ./samples { kinglake, repeated_for, said_for, vocabulary_of, warnings_for }

test "a code is one piece and one item, with its letters in the alphabet" {
  plate = "figures one Alpha Bravo two Sierra Whiskey"
  expect said_for("rego 1AB-2SW", kinglake) == "rego | {plate}"
  expect repeated_for(each("rego 1AB-2SW", "rego 1AB-2SW heading north"), kinglake) == [plate]
  expect said_for("ABC-123", kinglake) == "Alpha Bravo Charlie one two three"
}

expect said_for("B2", "[alphabet]\nB = Baker") == "Baker two"

test "a number with only a unit or an ending isn't a code" {
  expect said_for("2PM", kinglake) == "figures two PM"
    and said_for("2-3PM", kinglake) == "figures two dash three PM"
  expect said_for("2P.M.", kinglake) == "figures two P. M."
  expect said_for("2.5KM", kinglake) == "figures two decimal five KM"
  expect said_for("5-MINUTE", kinglake) == "figures five MINUTE"
  expect said_for("21ST", kinglake) == "21ST"
    and said_for("21-22ND", kinglake) == "figures two one dash 22ND"
}

test "nothing in a listed name, a reference, a call sign or square brackets is a code" {
  expect said_for("C512 Road", "[roads]\nC512 Road") == "C five one two Road"
  expect said_for("GR123456", kinglake) == "GR one two three four five six"
  expect said_for("grid 123 456-OVER", kinglake) == "grid one two three four five six OVER"
  expect said_for("TANKER-1", kinglake) == "TANKER one"
  expect said_for("[COVID-19]", kinglake) == "COVID one nine"
}

test "a call sign or a reference that takes the start of a code doesn't hide the rest" {
  expect repeated_for("the car 1ABC", kinglake) == ["car one Alpha Bravo Charlie"]
  expect repeated_for("rego 1A2BCD", kinglake) == ["figures one Alpha two Bravo Charlie Delta"]
}

test "an ordinal's ending may be just some of a code" {
  expect said_for("1ST-2RD", kinglake) == "figures one Sierra Tango two Romeo Delta"
  expect said_for("A2-1ST", kinglake) == "Alpha two dash one Sierra Tango"
}

test "a code keeps what belongs with it" {
  expect repeated_for("use V2.5 now", kinglake) == ["Victor two decimal five"]
  expect repeated_for("Sector B2 is safe", kinglake) == ["Sector Bravo two"]
  expect repeated_for("the 4WD's tyre", kinglake) == ["figures four Whiskey Delta 's"]
}

test "a code's letters aren't said as a word, so they can't be heard as another" {
  list = "[standard words]\nAffirm"
  expect warnings_for("rego AFIRM 123", list).size == 1
  expect warnings_for("rego AFIRM-123", list).is_empty()
}

// In capitals, these are also words, units, numbers and endings.
const chunks = ["A", "K", "L", "AB", "TO", "SIX", "ST", "PM", "1", "4", "55", "123"]

type Picks = List<(u8, Bool)> where it.size <= 6

test "any code is said a symbol at a time, in one piece and in one item" (
  picks: Picks,
  words_before: u8,
) {
  middle = picks
    .map(((pick, has_hyphen)) => {
      "{chunks[pick % chunks.size]}{if has_hyphen { "-" } else { "" }}"
    })
    .join("")
  code = each("{middle}Z7", "7Z{middle}Z", "7-TO-{middle}Z")
  local = vocabulary_of("")
  lead = "see ".repeat(words_before % 7)
  reading = Reading.of("{lead}{code} parked here", local, [])
  symbols = code.replace("-", "").char_list().map(char => local.brigade.alphabet.word_for(char))
  expect reading.read_back(local.brigade.alphabet).map(item => spoken_symbols(item)) == [symbols]
  expect reading.lines(local.brigade.alphabet).any(line => spoken_symbols(line) == symbols)
  expect reading.lines(local.brigade.alphabet).all(line => {
    count = line.words().count() - line.count("figures") - line.count("dash")
    count <= 6 or count == symbols.size
  })
}

fn spoken_symbols(line: Str) -> List<Text> {
  line.words()
    .filter(word => word is not "figures" | "dash" | "see" | "parked" | "here")
    .map(word => Text(word))
}

test "a code is repeated back with its letters" {
  expect repeated_for(each("rego ABC123", "rego ABC-123")) == ["Alpha Bravo Charlie one two tree"]
  expect repeated_for("rego ABC 123") == ["ABC figures one two tree"]
  expect repeated_for("rego 1AB2CD") == ["figures one Alpha Bravo two Charlie Delta"]
  expect repeated_for("take the B2") == ["Bravo two"]
  expect repeated_for("GO TO 5") == ["figures five"]
  expect repeated_for("5 KM 3 crew") == ["figures five KM", "figures tree crew"]
}
