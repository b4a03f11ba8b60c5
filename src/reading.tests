import ./samples { wattle_flat }

fn reading_of(message: Str) -> Reading { Reading.of(message, Vocabulary.of(wattle_flat())) }

fn lines_of(message: Str) -> List<Text> { reading_of(message).lines(Alphabet.standard()) }

fn read_back_of(message: Str) -> List<Text> { reading_of(message).read_back(Alphabet.standard()) }

expect lines_of("Tanker 2 4000 litres needed at grid 123 456.") == [
  "Tanker two",
  "figures four zero zero zero litres",
  "needed at",
  "grid one two three four five six.",
]

test "each detail is repeated back once, with its sign and without the sentence's punctuation" {
  expect read_back_of(`Tanker 2, it is -2° ("Old Coach Road"), 5%. Tanker 2, go.`)
    == ["Tanker two", "figures minus two degrees", "Old Coach Road", "figures five percent"]
}

expect lines_of("...").is_empty() and read_back_of("All is well.").is_empty()

expect reading_of("Tanker 2 4000 litres, 3 to go, 4, 5").separations() == ["2 / 4000", "3 / to"]
