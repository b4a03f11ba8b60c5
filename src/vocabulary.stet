// How the brigade's words sound, and which of them a phrase could pass for.
import ./brigade { Brigade, LocalWord }
import ./english
import ./likeness { Word, are_said_alike, clear, confusion, differ_by_consonant, run_on }
import ./numbers { figures_in }
import ./sounds { Sound, sounds_of }
import ./tokens { Token, plain_form, tokenize }

pub data Phrase { keys: List<Text>, voice: List<Word> }

pub fn keys_of(tokens: [Token]) -> List<Text> { tokens.map(token => token.key) }

// Returns the words that the script would have the reader say for this token.
pub fn voice_of(token: Token, brigade: Brigade) -> List<Word> {
  if token.is_digits() {
    return token.text.bytes.map(byte => {
      Word { key: "{Char(byte)}", sounds: sounds_of_all(brigade.alphabet.digit(byte - '0')) }
    })
  }

  saying = if token.figure_count() > 0 { token.text } else { saying_of(token.key, brigade) }

  [Word { key: token.key, sounds: sounds_of_all(saying) }]
}

// What's listed for Beauchamp goes for "Beauchamps" and "Beauchamp's" too.
fn saying_of(key: Str, brigade: Brigade) -> Text {
  if brigade.said_as.get(key) is some(saying) { return saying }
  if key.strip_suffix("s") is some(stem) and brigade.said_as.get(stem) is some(saying) {
    return "{saying}s"
  }

  key
}

fn sounds_of_all(words: Str) -> List<Sound> {
  plain_form(words).split_in(separators).list().flat_map(sounds_of)
}

const separators = ascii_set(" -")

pub fn phrase_of(tokens: [Token], brigade: Brigade) -> Phrase {
  Phrase { keys: keys_of(tokens), voice: tokens.flat_map(token => voice_of(token, brigade)) }
}

// People say "Bell" for Bell Road, and "Tanker 1" for Wattle Flat Tanker 1.
fn shortened(word: LocalWord) -> [Token]? {
  match word.kind {
    :road => if ends_in_road_type(word.tokens) {
      word.tokens[..word.tokens.size - 1]
    } else {
      word.tokens[..]
    }
    :call_sign => {
      number = try word.tokens.find_where(token => token.is_number())
      if number >= 2 { word.tokens[number - 1..] } else { none }
    }
    :standard_word => none
  }
}

pub fn ends_in_road_type(tokens: [Token]) -> Bool {
  tokens.size >= 2 and english.is_road_type(tokens[tokens.size - 1].key)
}

// Returns "Tanker fifty" for Tanker 50, and "Helitak 3 fifteen" for Helitak 315.
fn with_numbers_in_words(tokens: [Token]) -> List<Token> {
  tokens.flat_map(token => {
    pair = token.text.last_bytes(2)
    if token.is_digits() and pair.to_int() is some(number) and 10 <= number <= 99 {
      tokenize("{token.text.trim_suffix(pair)} {english.in_words(number)}")
    } else {
      [token]
    }
  })
}

// The ways in which one of the brigade's words may be typed or heard.
data Forms {
  full: Phrase,
  // Its keys with its last word the other way, if that has a short form.
  twin: List<Text>?,
  // As "Bell" is for Bell Road.
  short: Phrase?,
  // `full` and `short` again, for a name with a number that can be said as "fifty" is.
  in_words: List<Phrase>,
  // Its sounds, for finding the names that are one consonant from it.
  outlines: List<List<Sound>>,
}

// `forms` has an item for each of the brigade's words.
pub type Vocabulary {
  pub readonly brigade: Brigade,
  forms: List<Forms>,
  pub readonly most_tokens: Size,
  pub readonly owners: Set<Text>,
}
  claim @forms == @brigade.words.map(word => forms_of(word, @brigade))
  claim every word in @brigade.words { word.tokens.size <= @most_tokens }

fn forms_of(word: LocalWord, brigade: Brigade) -> Forms {
  var in_words = List<Phrase>()
  for tokens in [word.tokens[..], shortened(word) else []] {
    worded = with_numbers_in_words(tokens)
    if keys_of(worded) != keys_of(tokens) { in_words.push(phrase_of(worded, brigade)) }
  }

  Forms {
    full: phrase_of(word.tokens, brigade),
    twin: word.twin,
    short: shortened(word).map(short => phrase_of(short, brigade)),
    in_words,
    outlines: outlines_of(word, brigade),
  }
}

pub fn Vocabulary.of(take brigade: Brigade) -> Vocabulary {
  forms = brigade.words.map(word => forms_of(word, brigade))
  most_tokens = brigade.words.map(word => word.tokens.size).max() else 0
  owners = owners_in(brigade.words)
  Vocabulary { brigade, forms, most_tokens, owners }
}

// Returns the last key of each road and call sign, since "Firecom's" is still Firecom. But "Wood's"
// could be Woods, if that's listed too.
fn owners_in(words: [LocalWord]) -> Set<Text> {
  listed = Set.of(words.flat_map(word => keys_of(word.tokens)))
  var owners = Set<Text>()
  for word in words {
    last = word.tokens[word.tokens.size - 1]
    if word.kind is not :standard_word and not listed.has(last.key + "s") { owners.add(last.key) }
  }

  owners
}

// Part of a message. `stem` is the same part without its "Road" or "Lane", if it ends in one.
pub data Typed { phrase: Phrase, stem: [Word]?, is_name: Bool }

// `word` is a position in the brigade's words.
pub data Match { word: Size, difference: Size }

pub spec fn is_rival(position: Int, keys: [Text], words: [LocalWord]) -> Bool {
  0 <= position < words.size and keys != keys_of(words[position].tokens)
}

// Returns how different the phrase sounds from the whole of this word, if it could pass for that
// and isn't just a way to type it. The claims use this to say which warnings have to be given.
pub fn confusion_with(phrase: Phrase, word: LocalWord, brigade: Brigade) -> Size? {
  // Another road or call sign with the very same sounds always counts.
  claim if word.kind is :road | :call_sign
      and phrase.keys.size == word.tokens.size
      and phrase.keys != keys_of(word.tokens)
      and word.twin != phrase.keys
      and are_said_alike(phrase.voice, phrase_of(word.tokens, brigade).voice) {
    result == 0
  }

  forms = forms_of(word, brigade)
  if is_way_to_type(phrase.keys, word, forms) { return none }
  confusion(phrase.voice, forms.full.voice)
}

fn is_way_to_type(keys: [Text], word: LocalWord, forms: Forms) -> Bool {
  is_same_word(keys, word)
    or word.twin is some(twin) and twin == keys
    or forms.short is some(short) and short.keys == keys
    or word.kind is :standard_word and is_form_of(keys, forms.full.keys)
}

// Returns the sounds of a road or a call sign, with and without a road's type. Each is given word
// by word and run on, since "Back Creek" may be said with one k or two.
fn outlines_of(word: LocalWord, brigade: Brigade) -> List<List<Sound>> {
  var outlines = List<List<Sound>>()
  if word.kind is :standard_word { return outlines }
  stem = if word.kind is :road { shortened(word) } else { none }
  for tokens in [word.tokens[..], stem else word.tokens[..]] {
    voice = phrase_of(tokens, brigade).voice
    outlines.push_unique(voice.flat_map(each => each.sounds))
    outlines.push_unique(run_on(voice))
  }

  outlines
}

// Returns how different the names sound, if that's by one consonant.
fn Forms.slip_to(self, other: Forms) -> Size? {
  is_near = @outlines.any(first => other.outlines.any(second => differ_by_consonant(first, second)))
  if is_near and @full.keys != other.full.keys and @twin != other.full.keys { clear } else { none }
}

// Whether they're two roads or call signs whose sounds differ by one consonant.
pub spec fn are_one_consonant_apart(word: LocalWord, other: LocalWord, brigade: Brigade) -> Bool {
  opaque

  slip_between(word, other, brigade) is not none
}

fn slip_between(word: LocalWord, other: LocalWord, brigade: Brigade) -> Size? {
  forms_of(word, brigade).slip_to(forms_of(other, brigade))
}

// A word this long is seldom like a road's name by chance, as "well" is like "Bell".
const distinctive_size = 6

// Returns the brigade's words that a listener could hear in place of what was typed.
pub fn Vocabulary.matches(self, typed: Typed) -> List<Match> {
  claim every each in result { is_rival(each.word, typed.phrase.keys, @brigade.words) }
  claim every position, word in @brigade.words {
    if confusion_with(typed.phrase, word, @brigade) is not none {
      any each in result { each.word == position }
    }
  }

  keys = typed.phrase.keys
  voice = typed.phrase.voice
  could_be_name = typed.is_name
    or voice.sum(word => word.sounds.size) >= distinctive_size
    or @forms.any(forms => forms.short is some(short) and short.keys == keys)

  has_number_word = keys.any(key => english.number_named(key) is not none)
  var found = List<Match>()
  for position, word in @brigade.words {
    forms = @forms[position]
    if is_way_to_type(keys, word, forms) { continue }

    var closest = confusion(voice, forms.full.voice)
    if closest is none and forms.short is some(short) {
      if word.kind is :road and typed.stem is some(stem) {
        closest = confusion(stem, short.voice)
      } else if could_be_name or word.kind is :call_sign {
        closest = confusion(voice, short.voice)
      }
    }

    if closest is none and has_number_word and forms.in_words.all(form => form.keys != keys) {
      closest = forms.in_words.filter_map(form => confusion(voice, form.voice)).min()
    }

    if closest is some(difference) { found.push(Match { word: position, difference }) }
  }

  found
}

// Whether there's a match for each name that's one consonant from `word`, among the first `count`.
pub spec fn has_slips(found: [Match], word: LocalWord, brigade: Brigade, count: Int) -> Bool {
  every position, other in brigade.words {
    if position < count and are_one_consonant_apart(word, other, brigade) {
      any each in found { each.word == position }
    }
  }
}

// If a listed road or call sign is typed, this returns each other one that's a consonant from it.
pub fn Vocabulary.near_names(self, typed: [Token]) -> List<Match> {
  require not typed.is_empty()
  claim every each in result { is_rival(each.word, keys_of(typed), @brigade.words) }
  claim every word in @brigade.words {
    if keys_of(typed) == keys_of(word.tokens) {
      has_slips(result, word, @brigade, @brigade.words.size)
    }
  }

  keys = keys_of(typed)
  var found = List<Match>()
  for index, word in @brigade.words {
    if is_same_word(keys, word) or is_reworded(typed, word) { found += @slips_from(index, keys) }
  }

  found
}

// `keys` are what was typed for the word at `index`.
fn Vocabulary.slips_from(self, index: Size, keys: [Text]) -> List<Match> {
  require index < @brigade.words.size
  claim every each in result { is_rival(each.word, keys, @brigade.words) }
  claim if keys == keys_of(@brigade.words[index].tokens) {
    has_slips(result, @brigade.words[index], @brigade, @brigade.words.size)
  }

  var found = List<Match>()
  for position, other in @brigade.words {
    invariant if keys == keys_of(@brigade.words[index].tokens) {
      has_slips(found, @brigade.words[index], @brigade, position)
    }

    prove @forms[index] == forms_of(@brigade.words[index], @brigade)
    prove @forms[position] == forms_of(other, @brigade)
    if @forms[index].slip_to(@forms[position]) is some(difference)
        and not is_same_word(keys, other) {
      found.push(Match { word: position, difference })
    }
  }

  found
}

// Whether it's the call sign with its number typed another way, as in "Tanker twelve".
fn is_reworded(typed: [Token], word: LocalWord) -> Bool {
  word.kind is :call_sign
    and typed[0].key == word.tokens[0].key
    and figures_in(typed, 0, typed.size) == figures_in(word.tokens, 0, word.tokens.size)
}

fn is_same_word(keys: [Text], word: LocalWord) -> Bool {
  claim result == (keys == keys_of(word.tokens))

  keys.size == word.tokens.size and every at, key in keys { key == word.tokens[at].key }
}

// "Stand by" is just Standby, and "fires" is just more than one Fire.
fn is_form_of(keys: [Text], standard: [Text]) -> Bool {
  (typed, listed) = (keys.join(""), standard.join(""))
  typed == listed or typed == listed + "s"
}
