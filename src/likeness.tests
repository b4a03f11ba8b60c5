fn phrase(text: Str) -> List<Word> {
  text.words().map(word => Word { key: word, sounds: sounds_of(word) })
}

fn are_alike(first: Str, second: Str) -> Bool {
  confusion(phrase(first), phrase(second)) is not none
}

test "words with near sounds could be misheard for each other" {
  (first, second) = each(
    ("bell road", "dell road"),
    ("bell", "bill"),
    ("mill", "mills"),
    ("reid", "reed"),
    ("moss", "moth"),
    ("kurrajong", "currawong"),
    ("king lake", "kinglake"),
    ("a firm", "affirm"),
    ("fifteen", "fifty"),
    ("thirteen", "thirty"),
    ("eighteen", "eighty"),
    ("nineteen", "ninety"),
    ("pumper five", "pumper nine"),
    ("higher", "fire"),
  )
  expect are_alike(first, second) and are_alike(second, first)
}

test "words with distant sounds aren't taken for each other" {
  (first, second) = each(
    ("bell road", "hill road"),
    ("stringybark creek road", "ironbark creek road"),
    ("old bell road", "bell road"),
    ("tanker one", "tanker two"),
    ("tanker two", "tanker three"),
    ("pumper five", "pumper niner"),
    ("affirm", "negative"),
    ("over", "out"),
    ("火", "水"),
  )
  expect not are_alike(first, second) and not are_alike(second, first)
}

// Tries every way to line the sounds up.
fn slow_distance(first: [Sound], second: [Sound]) -> Int {
  if first.is_empty() or second.is_empty() {
    return first.sum(cost_to_lose) + second.sum(cost_to_lose)
  }

  swapped = cost_to_swap(first[0], second[0]) + slow_distance(first[1..], second[1..])
  lost = cost_to_lose(first[0]) + slow_distance(first[1..], second)
  added = cost_to_lose(second[0]) + slow_distance(first, second[1..])
  min(swapped, min(lost, added))
}

type FewSounds = List<Sound> where it.size <= 5

test "the distance matches a slow search" (first: FewSounds, second: FewSounds, allowed: u8) {
  expected = slow_distance(first, second)
  found = distance_within(first, second, allowed)
  expect if expected <= allowed { found == Size(expected) } else { found is none }
}
