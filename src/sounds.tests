fn heard(word: Str) -> Text { sounds_of(word).map(sound => sound.name).join(" ") }

expect heard("bell") == "b dress l"
expect heard("tanker") == "t trap ng k schwa"
expect heard("currawong") == "k strut r schwa w schwa ng"
expect heard("wattle") == "w lot t schwa l"
expect heard("fifteen") == "f kit f t fleece n"
expect heard("") == "" and heard("火") == ""

test "words that are said alike have the same sounds, however they're spelled" {
  (first, second) = each(
    ("knight", "nite"),
    ("phillips", "filips"),
    ("reid", "reed"),
    ("wright", "rite"),
    ("shaw", "shore"),
    ("byrne", "burn"),
    ("clarke", "clark"),
    ("baines", "banes"),
    ("grey", "gray"),
    ("cole", "coal"),
    ("stephens", "stefens"),
    ("eight", "ate"),
    ("four", "for"),
    ("two", "too"),
    ("one", "won"),
  )
  expect heard(first) == heard(second)
}

test "every letter but a silent one has a sound" {
  expect not sounds_of("{each("abcdefghijklmnopqrstuvwxyz".char_list())}").is_empty()
}

test "any word can be sounded out" (word: Text) { expect sounds_of(word).size <= 2 * word.size }

test "Mc and Mac are said alike, whatever follows" (rest: Text) {
  expect sounds_of("mc{rest}") == sounds_of("mac{rest}")
}

test "a final s only adds its own sound" {
  name = each("shore", "moore", "weir", "millar", "bailey", "riley", "hall", "kelly", "wattle")
  expect heard("{name}s") == "{heard(name)} s"
}

test "ø is heard as o, whatever is around it" (before: Text, after: Text) {
  expect sounds_of("{before}ø{after}") == sounds_of("{before}o{after}")
}
