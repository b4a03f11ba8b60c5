import ./alphabet { Alphabet }
import ./reading { Reading }
import ./samples { Part, message_of, vocabulary_of, wattle_flat, with_short_forms }
import ./vocabulary { Vocabulary }

fn reading_of(message: Str, marks: [Text], accepted: [Text] = []) -> Reading {
  Reading.of(message, vocabulary_of(with_short_forms), accepted, marks)
}

fn said(message: Str, marks: [Text], accepted: [Text] = []) -> Text {
  reading_of(message, marks, accepted).lines(Alphabet.standard()).join(" | ")
}

fn repeated(message: Str, marks: [Text]) -> List<Text> {
  reading_of(message, marks).read_back(Alphabet.standard())
}

const jo = "I spell Jo: Juliet Oscar"
const bell = "I spell Bell: Bravo Echo Lima Lima"
const road = "I spell Road: Romeo Oscar Alpha Delta"

test "a marked word is spelled after the name that holds it, and repeated back with that" {
  message = "Caller is Siobhan Kowalczyk on 2 Bell Rd"
  expect said(message, ["kowalczyk"]).starts_with(
    "Caller is Siobhan Kowalczyk | I spell Kowalczyk: | Kilo Oscar Whiskey Alpha Lima | "
      + "Charlie Zulu Yankee Kilo | on"
  )
  expect repeated(message, ["kowalczyk"]) == ["Siobhan Kowalczyk", "figures two", "Bell Road"]
}

test "it's spelled and repeated back whatever its capitals, and isn't a warning" {
  expect said("KOWALCZYK is safe", ["kowalczyk"]).starts_with("KOWALCZYK | I spell KOWALCZYK: |")
  expect repeated("KOWALCZYK is safe", ["kowalczyk"]) == ["KOWALCZYK"]
  expect reading_of("KOWALCZYK is safe", ["kowalczyk"]).risks.is_empty()
}

test "the spelling comes straight after anything else that can't be split" {
  expect said("Kinglake Tanker 1 go ahead", ["kinglake"])
    == "Kinglake Tanker one | I spell Kinglake: Kilo India November Golf Lima Alpha Kilo Echo | go ahead"
  expect said("[Jo at home] now", ["jo"]) == "Jo at home | {jo} | now"
  expect said("go SW now", ["south"])
    == "go south west | I spell south: Sierra Oscar Uniform Tango Hotel | now"
  expect repeated("go SW now", ["south"]) == ["south west"]
  expect repeated("SMITH-JONES is safe", [each("smith", "jones")]) == ["SMITH JONES"]
}

expect said("Jo said Jo is safe", ["jo"]) == "Jo | {jo} | said Jo | {jo} | is safe"

test "a mark goes by a word's letters" {
  expect said("Jo's car", ["jo"]) == "Jo's | I spell Jo's: Juliet Oscar apostrophe Sierra | car"
  expect reading_of("O'Brien O’BRIEN OBrien", ["o'brien"]).marked == [0, 1]
  expect reading_of("Zoë ZOE\u{308} Zoe", ["zoë"]).marked == [0, 1]
  expect reading_of("two 2 Saint Street", ["two", "saint"]).marked == [0, 2]
}

expect said("JO-12", ["jo"]) == "Juliet Oscar one two"

test "a word is spelled once, and in its turn, if an offer spells it too" {
  expect said("Bell Rd", ["bell"], ["bell road"]) == "Bell Road | {bell}"
  expect said("Bell Rd", ["road"], ["bell road"]) == "Bell Road | {bell} | {road}"

  // This one isn't listed, so there can be a pause before the offer's phrase ends.
  expect said("Bell lane", [], ["bell lane"]) == "Bell lane | {bell}"
  expect said("Bell lane", ["bell"], ["bell lane"]) == "Bell | {bell} | lane"
}

type Parts = List<Part> where it.size <= 6

test "a listener hears each marked word spelled once for each time that it's typed" (
  parts: Parts,
  accepts: Bool,
) {
  (message, local) = (message_of(parts), Vocabulary.of(wattle_flat()))
  plain = Reading.of(message, local, [])
  offered: List<Text> = if accepts { plain.risks.map(risk => risk.key) } else { [] }
  words = ["Bell", "Currawong", "Wattle", "O'Brien", "grid", "five", "the", "litres"]
  reading = Reading.of(message, local, offered, words.map(word => word.lower_ascii()))
  script = reading.lines(local.brigade.alphabet).join(" ")
  for word in words {
    letters = word.char_list()
      .map(char => if char == '\'' { "apostrophe" } else { local.brigade.alphabet.word_for(char) })
    expect script.count("I spell {word}: {letters.join(" ")}")
      == message.words().list().count(each => each == word)
  }

  expect reading.details == plain.details
  expect reading.risks.map(risk => risk.warning) == plain.risks.map(risk => risk.warning)
}

expect said("Caller is Søren", ["søren"])
  == "Caller is Søren | I spell Søren: Sierra Oscar Romeo Echo November"
