// Finds where a message has one of the brigade's words, typed as it's listed.
import ./brigade { LocalWord }
import ./details { Detail, Kind }
import ./quantities { splits_quantity }
import ./tokens { Token, can_continue_name }

// Whether each place where the word is typed is one of the details.
pub spec fn has_mentions(details: [Detail], tokens: [Token], word: LocalWord) -> Bool {
  every start in 0..tokens.size {
    if is_typed_at(tokens, start, word) {
      any detail in details {
        detail.start == start
          and detail.end == start + word.tokens.size
          and (word.kind is not :call_sign or detail.kind is :call_sign)
      }
    }
  }
}

pub spec fn is_mention(detail: Detail, tokens: [Token], word: LocalWord) -> Bool {
  is_typed_at(tokens, detail.start, word) and detail.end == detail.start + word.tokens.size
}

// Finds the roads and the call signs.
pub fn find_listed_names(tokens: [Token], words: [LocalWord]) -> List<Detail> {
  claim every word in words {
    if word.kind is :road | :call_sign { has_mentions(result, tokens, word) }
  }

  claim every detail in result {
    detail.kind is :road | :call_sign and any word in words { is_mention(detail, tokens, word) }
  }

  var found = List<Detail>()
  for word in words {
    match word.kind {
      :road => found += mentions(tokens, word, :road)
      :call_sign => found += mentions(tokens, word, :call_sign)
      :standard_word => {}
    }
  }

  found
}

fn mentions(tokens: [Token], word: LocalWord, kind: Kind) -> List<Detail> {
  claim if word.kind is not :call_sign or kind is :call_sign { has_mentions(result, tokens, word) }
  claim every detail in result { is_mention(detail, tokens, word) }

  var found = List<Detail>()
  for start in 0..tokens.size {
    if is_typed_at(tokens, start, word) {
      found.push(Detail { kind, start, end: start + word.tokens.size })
    }
  }

  found
}

spec fn is_exactly_at(tokens: [Token], start: Int, word: LocalWord) -> Bool {
  0 <= start <= tokens.size - word.tokens.size and every index, listed in word.tokens {
    tokens[start + index].key == listed.key
      and (index == 0 or tokens[start + index].before == listed.before)
  }
}

// Whether the word is typed at `start`, whatever its capitals, abbreviations and spacing. Pumper 5
// isn't typed in "Pumper 5.5 km".
pub fn is_typed_at(tokens: [Token], start: Size, word: LocalWord) -> Bool {
  claim if result { start + word.tokens.size <= tokens.size }
  claim if result {
    every index, listed in word.tokens { tokens[start + index].key == listed.key }
  }

  claim if is_exactly_at(tokens, start, word) {
    result or word.kind is :call_sign and splits_quantity(tokens, start + word.tokens.size)
  }

  if start + word.tokens.size > tokens.size { return false }
  for index, listed in word.tokens {
    at = start + index
    if tokens[at].key != listed.key { return false }
    if index > 0
        and not can_continue_name(tokens, at)
        and tokens[at].before.trim() != listed.before.trim() {
      return false
    }
  }

  not (word.kind is :call_sign and splits_quantity(tokens, start + word.tokens.size))
}

// Whether these tokens are the whole of one of the brigade's words.
pub fn is_listed(tokens: [Token], start: Size, end: Size, words: [LocalWord]) -> Bool {
  words.any(word => word.tokens.size == end - start and is_typed_at(tokens, start, word))
}

// Whether these tokens are only part of a listed name, as "Hill Road" is of Red Hill Road.
pub fn is_in_longer_name(tokens: [Token], start: Size, end: Size, words: [LocalWord]) -> Bool {
  words.any(word => {
    word.kind is not :standard_word
      and word.tokens.size > end - start
      and any first in max(end - word.tokens.size, 0)..=start { is_typed_at(tokens, first, word) }
  })
}

// Returns the position after any standard words that come one after another from `start`.
pub fn standard_words_end(tokens: [Token], start: Size, words: [LocalWord]) -> Size {
  var end = start
  loop {
    typed = words.filter(word => word.kind is :standard_word and is_typed_at(tokens, end, word))
    end += typed.map(word => word.tokens.size).max() else return end
  }
}
