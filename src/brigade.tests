test "each section of the list is read" {
  brigade = parse("""
    # A comment
    [Roads]
      Bell Rd

    [call signs]
    Tanker 1
    [alphabet]
    b = Baker
    9 = niner
    [said as]
    Beauchamp = Beecham
    """)
  expect brigade.words.map(word => "{word.kind.label}: {word.name}")
    == ["road: Bell Rd", "call sign: Tanker 1"]
  expect "aBß".char_list().map(symbol => brigade.alphabet.word_for(symbol))
    == ["Alpha", "Baker", "ß"]
  expect brigade.alphabet.digit(9) == "niner" and brigade.alphabet.digit(0) == "zero"
  expect brigade.said_as.get("beauchamp") == "beecham"
}

expect parse("").words.is_empty()
expect parse(template).words.all(word => word.kind is :standard_word)
expect parse("\u{feff}[roads]\r\nBell Road\r\n").words[0].name == "Bell Road"

expect parse("Bell Road") fails Mistake { line_number: 1, problem: :no_heading }
expect parse("\n[callsigns]") fails Mistake { line_number: 2, problem: :unknown_heading }
expect parse("[roads]\n---") fails Mistake { line_number: 2, problem: :no_name }
expect parse("[roads]\nBell = bel") fails Mistake { line_number: 2, problem: :misplaced_pair }
expect parse("[said as]\nBell Road = bel") fails Mistake { line_number: 2, problem: :bad_saying }

test "an alphabet line needs one symbol and a word" {
  line = each("A", "A =", "AB = Able", "é = Echo", "= Able")
  expect parse("[alphabet]\n{line}") fails Mistake { line_number: 2, problem: :bad_alphabet }
}

test "two symbols can swap words, but can't share one" {
  expect parse("[alphabet]\nA = bravo") fails Mistake { line_number: 2, problem: :ambiguous_word }
  expect parse("[alphabet]\nA = Bravo\nB = Alpha").alphabet.word_for('a') == "Bravo"
}

fn short_forms_in(list: Str) -> List<Text> {
  parse(list).short_forms.map(form => "{form.short}={form.full}")
}

test "a short form is letters with at most one slash, and means one to four words" {
  expect short_forms_in(
    "[Short Forms]\nkm/h = kilometres  per hour\nµm=a b-c o'clock é\nl = lane\nL = litres"
  ) == ["km/h=kilometres per hour", "µm=a b-c o'clock é", "l=lane", "L=litres"]
}

test "a line under [short forms] is a mistake unless it has letters and one to four words" {
  line = each(
    "ha",
    "ha =",
    "= hectares",
    "4WD = four wheel drive",
    "doz = 12",
    "half = ½",
    "m² = square metres",
    "a/b/c = easy",
    "km/ = far",
    "km / h = fast",
    "S W = south west",
    "Rd. = Road",
    "x = a b c d e",
    "x = y = z",
    "x = [y]",
    "x = y, z",
    "x = y -",
  )
  expect parse("[short forms]\n{line}") fails Mistake { line_number: 2, problem: :bad_short_form }
}

test "a short form can be listed twice, but can't have two meanings" {
  expect short_forms_in("[short forms]\nL = litres\nL=litres") == ["L=litres"]
  expect parse("[short forms]\nL = litres\n[roads]\n[short forms]\nL = lane") fails Mistake {
    line_number: 5,
    problem: :two_meanings,
  }
}

test "a new brigade starts with the common short forms" {
  listed = parse(template).short_forms.map(form => form.short)
  expect listed.has(each("Rd", "ha", "km", "km/h", "hrs", "NE", "NW", "SE", "SW"))
}

test "any line of the list is either read or pointed to as a mistake" (line: Text) {
  heading = each("[roads]", "[alphabet]", "[said as]", "[short forms]")
  _ = parse("{heading}\n{line}") catch mistake { expect mistake.line_number >= 2 }
}
