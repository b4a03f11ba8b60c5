test "it reads each section" {
  brigade = parse("""
    # A comment
    [Roads]
      Bell Rd

    [call signs]
    Tanker 1
    [alphabet]
    b = Baker
    9 = niner
    [said as]
    Beauchamp = Beecham
    """)
  expect brigade.words.map(word => "{word.kind.label}: {word.name}")
    == ["road: Bell Rd", "call sign: Tanker 1"]
  expect "aBß".char_list().map(symbol => brigade.alphabet.word_for(symbol))
    == ["Alpha", "Baker", "ß"]
  expect brigade.alphabet.digit(9) == "niner" and brigade.alphabet.digit(0) == "zero"
  expect brigade.said_as.get("beauchamp") == "beecham"
}

expect parse("").words.is_empty()
expect parse(template).words.all(word => word.kind is :standard_word)
expect parse("\u{feff}[roads]\r\nBell Road\r\n").words[0].name == "Bell Road"

expect parse("Bell Road") fails Mistake { line_number: 1, problem: :no_heading }
expect parse("\n[callsigns]") fails Mistake { line_number: 2, problem: :unknown_heading }
expect parse("[roads]\n---") fails Mistake { line_number: 2, problem: :no_name }
expect parse("[roads]\nBell = bel") fails Mistake { line_number: 2, problem: :misplaced_pair }
expect parse("[said as]\nBell Road = bel") fails Mistake { line_number: 2, problem: :bad_saying }

test "an alphabet line needs one symbol and a word" {
  line = each("A", "A =", "AB = Able", "é = Echo", "= Able")
  expect parse("[alphabet]\n{line}") fails Mistake { line_number: 2, problem: :bad_alphabet }
}

test "two symbols can swap words, but can't share one" {
  expect parse("[alphabet]\nA = bravo") fails Mistake { line_number: 2, problem: :ambiguous_word }
  expect parse("[alphabet]\nA = Bravo\nB = Alpha").alphabet.word_for('a') == "Bravo"
}

test "any line is either read or pointed to" (line: Text) {
  heading = each("[roads]", "[alphabet]", "[said as]")
  _ = parse("{heading}\n{line}") catch mistake { expect mistake.line_number >= 2 }
}
