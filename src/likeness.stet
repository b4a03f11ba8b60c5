// Judges whether one phrase could pass for another over the radio.
import ./sounds { Sound, sounds_of }

// One spoken word. A number has one for each digit.
pub data Word { key: Text, sounds: List<Sound> }

// Costs are in tenths of a sound that's plainly different.
const slight = 3
const noticeable = 5
pub const clear = 8
const total = 10

// However long two names are, they can be told apart if they differ by more than this.
const most_allowed = 12

// These share only their long vowel, but that's most of what gets through. It's why "niner" exists.
const five = sounds_of("five")
const nine = sounds_of("nine")

// Whether they have the same sounds, word for word.
pub spec fn are_said_alike(first: [Word], second: [Word]) -> Bool {
  first.size == second.size and every at, word in first {
    word.sounds == second[at].sounds and not word.sounds.is_empty()
  }
}

// Returns how different the phrases sound, from 0 up, or none if they're safely different.
pub fn confusion(first: [Word], second: [Word]) -> Size? {
  claim if are_said_alike(first, second) { result == 0 }

  if first.size == second.size and every at, word in first {
    word.sounds == second[at].sounds and not word.sounds.is_empty()
  } {
    return 0
  }

  (left, right) = without_shared_words(first, second)
  if left.is_empty() and right.is_empty() { return 0 }
  if left.is_empty() or right.is_empty() { return none }

  left_size = left.sum(word => word.sounds.size)
  right_size = right.sum(word => word.sounds.size)
  allowed = min(min(left_size, right_size) + 2, most_allowed)
  if min(left_size, right_size) == 0 or (left_size - right_size).abs() * noticeable > allowed {
    return none
  }

  (a, b) = (run_on(left), run_on(right))
  if a == five and b == nine or a == nine and b == five { return slight }
  distance_within(a, b, allowed)
}

// "Bell Road" and "Hill Road" are no more alike for both being roads.
fn without_shared_words(first: [Word], second: [Word]) -> ([Word], [Word]) {
  shortest = min(first.size, second.size)
  var front = 0, back = 0
  while front < shortest and first[front].key == second[front].key { front += 1 }
  while front + back < shortest
      and first[first.size - 1 - back].key == second[second.size - 1 - back].key {
    back += 1
  }

  (first[front..first.size - back], second[front..second.size - back])
}

// Whether changing, adding or dropping one consonant turns one run of sounds into the other.
pub fn differ_by_consonant(first: [Sound], second: [Sound]) -> Bool {
  if first.size != second.size {
    return adds_consonant(first, second) or adds_consonant(second, first)
  }

  any at, sound in first {
    sound != second[at]
      and not sound.is_vowel()
      and not second[at].is_vowel()
      and first[..at] == second[..at]
      and first[at + 1..] == second[at + 1..]
  }
}

fn adds_consonant(shorter: [Sound], longer: [Sound]) -> Bool {
  longer.size == shorter.size + 1 and any at, sound in longer {
    not sound.is_vowel() and longer[..at] == shorter[..at] and longer[at + 1..] == shorter[at..]
  }
}

// Speech has no spaces, so "a firm" is heard as "affirm" is.
pub fn run_on(words: [Word]) -> List<Sound> {
  var joined = List<Sound>()
  for word in words { joined.extend(word.sounds) }
  joined.dedup()
  joined
}

// Returns the cheapest way to turn one run of sounds into the other, if that's within `allowed`.
fn distance_within(first: [Sound], second: [Sound], allowed: Int) -> Size? {
  // costs[n] turns the part of `first` that's done into the first n sounds of `second`.
  var costs = List.filled(second.size + 1, 0)
  for at, sound in second { costs[at + 1] = costs[at] + cost_to_lose(sound) }

  for said in first {
    var diagonal = costs[0]
    costs[0] += cost_to_lose(said)
    for at, heard in second {
      gap = min(costs[at + 1] + cost_to_lose(said), costs[at] + cost_to_lose(heard))
      cheapest = min(gap, diagonal + cost_to_swap(said, heard))
      diagonal = replace(edit costs[at + 1], cheapest)
    }

    if costs.all(cost => cost > allowed) { return none }
  }

  if costs[second.size] <= allowed { Size(costs[second.size]) } else { none }
}

fn cost_to_lose(sound: Sound) -> Int {
  if sound.is_faint { noticeable } else if sound.is_vowel() { total } else { clear }
}

fn cost_to_swap(first: Sound, second: Sound) -> Int {
  if first == second { return 0 }
  if first.is_vowel() != second.is_vowel() { return 2 * total }
  if first.family == second.family {
    return if first.is_vowel() { noticeable } else { slight }
  }

  if are_neighbors(first, second) or are_neighbors(second, first) { noticeable } else { clear }
}

// Sounds from different families that are still close, mostly as they differ only in voicing.
table are_neighbors(first: Sound, second: Sound) -> Bool {
  :p     | :b or :f              => true
  :t     | :d or :th             => true
  :k     | :g                    => true
  :ch    | :j or :sh             => true
  :v     | :f or :b or :th or :w => true
  :z     | :s or :th             => true
  :dress | :trap or :face        => true
  :lot   | :north or :goat       => true
  :schwa | :kit or :dress or :trap or :strut or :lot or :foot or :fleece => true
  _      | _                     => false
}
