import ./reading { Reading }
import ./samples { kinglake, repeated_for, said_for, vocabulary_of }

fn said(message: Str) -> Text { said_for(message, kinglake) }
fn repeated(message: Str) -> List<Text> { repeated_for(message, kinglake) }

test "a code is one piece and one item, with its letters in the alphabet" {
  plate = "figures one Alpha Bravo two Sierra Whiskey"
  expect said("rego 1AB-2SW") == "rego | {plate}"
  expect repeated(each("rego 1AB-2SW", "rego 1AB-2SW heading north")) == [plate]
  expect said("ABC-123") == "Alpha Bravo Charlie one two three"
}

expect said_for("B2", "[alphabet]\nB = Baker") == "Baker two"

test "a number with only a unit or an ending isn't a code" {
  expect said("2PM") == "figures two PM" and said("2-3PM") == "figures two dash three PM"
  expect said("2P.M.") == "figures two P. M."
  expect said("2.5KM") == "figures two decimal five KM"
  expect said("5-MINUTE") == "figures five MINUTE"
  expect said("21ST") == "21ST" and said("21-22ND") == "figures two one dash 22ND"
}

test "nor is anything in a listed name, a reference, a call sign or square brackets" {
  expect said_for("C512 Road", "[roads]\nC512 Road") == "C five one two Road"
  expect said("GR123456") == "GR one two three four five six"
  expect said("grid 123 456-OVER") == "grid one two three four five six OVER"
  expect said("TANKER-1") == "TANKER one"
  expect said("[COVID-19]") == "COVID one nine"
}

test "a call sign or a reference that takes the start of a code doesn't hide the rest" {
  expect repeated("the car 1ABC") == ["car one Alpha Bravo Charlie"]
  expect repeated("rego 1A2BCD") == ["figures one Alpha two Bravo Charlie Delta"]
}

test "an ordinal's ending may be just some of a code" {
  expect said("1ST-2RD") == "figures one Sierra Tango two Romeo Delta"
  expect said("A2-1ST") == "Alpha two dash one Sierra Tango"
}

test "a code keeps what belongs with it" {
  expect repeated("use V2.5 now") == ["Victor two decimal five"]
  expect repeated("Sector B2 is safe") == ["Sector Bravo two"]
  expect repeated("the 4WD's tyre") == ["figures four Whiskey Delta 's"]
}

test "a code's letters aren't said as a word, so they can't be heard as another" {
  local = vocabulary_of("[standard words]\nAffirm")
  expect Reading.of("rego AFIRM 123", local, []).risks.size == 1
  expect Reading.of("rego AFIRM-123", local, []).risks.is_empty()
}

// In capitals, these are also words, units, numbers and endings.
const chunks = ["A", "K", "L", "AB", "TO", "SIX", "ST", "PM", "1", "4", "55", "123"]

type Picks = List<(u8, Bool)> where it.size <= 6

test "any code is said a symbol at a time, in one piece and in one item" (
  picks: Picks,
  words_before: u8,
) {
  middle = picks
    .map(((pick, has_hyphen)) => {
      "{chunks[pick % chunks.size]}{if has_hyphen { "-" } else { "" }}"
    })
    .join("")
  code = each("{middle}Z7", "7Z{middle}Z", "7-TO-{middle}Z")
  local = vocabulary_of("")
  lead = "see ".repeat(words_before % 7)
  reading = Reading.of("{lead}{code} parked here", local, [])
  symbols = code.replace("-", "").char_list().map(char => local.brigade.alphabet.word_for(char))
  expect reading.read_back(local.brigade.alphabet).map(item => spoken_symbols(item)) == [symbols]
  expect reading.lines(local.brigade.alphabet).any(line => spoken_symbols(line) == symbols)
  expect reading.lines(local.brigade.alphabet).all(line => {
    count = line.words().count() - line.count("figures") - line.count("dash")
    count <= 6 or count == symbols.size
  })
}

fn spoken_symbols(line: Str) -> List<Text> {
  line.words()
    .filter(word => word is not "figures" | "dash" | "see" | "parked" | "here")
    .map(word => Text(word))
}
