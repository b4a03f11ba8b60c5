// What the editor knows about English words. Each function takes a word in lower case.

pub type Digit = Int where 0 <= it <= 9

pub const digit_names: List<Text> = [
  "zero", "one", "two", "three", "four", "five", "six", "seven", "eight", "nine",
]

pub fn digit_named(word: Str) -> Digit? {
  if word == "niner" { return 9 }
  Digit.of(try digit_names.find_where(name => name == word))
}

const teen_names: List<Text> = [
  "ten", "eleven", "twelve", "thirteen", "fourteen", "fifteen", "sixteen", "seventeen", "eighteen",
  "nineteen",
]

const tens_names: List<Text> = [
  "twenty", "thirty", "forty", "fifty", "sixty", "seventy", "eighty", "ninety",
]

// Returns the number that a word from "ten" to "ninety" names.
pub fn number_named(word: Str) -> Int? {
  if teen_names.find_where(name => name == word) is some(position) { return 10 + position }
  20 + 10 * try tens_names.find_where(name => name == word)
}

pub type TwoFigures = Int where 1 <= it <= 99

// As in "fifteen" and "forty two".
pub fn in_words(number: TwoFigures) -> Text {
  if number < 10 { return digit_names[number] }
  if number < 20 { return teen_names[number - 10] }
  tens = tens_names[number / 10 - 2]
  if number % 10 == 0 { tens } else { "{tens} {digit_names[number % 10]}" }
}

// Returns "fifteenth" for "15th" and "twentyfirst" for "21st", up to the 99th.
pub fn ordinal_in_full(word: Str) -> Text? {
  digits = word.trim_chars(ordinal_letters)
  if digits.size == word.size { return none }
  words = in_words(try TwoFigures.of(try digits.to_int()))
  (first, last) = words.cut(' ')
  if last is some(digit) { first + ordinal_of(digit) } else { ordinal_of(first) }
}

const ordinal_letters = ascii_set("stndrh")

fn ordinal_of(number: Str) -> Text {
  match number {
    "one" => "first"
    "two" => "second"
    "three" => "third"
    "five" => "fifth"
    "eight" => "eighth"
    "nine" => "ninth"
    "twelve" => "twelfth"
    else => if number.strip_suffix("y") is some(stem) { "{stem}ieth" } else { "{number}th" }
  }
}

pub type NumberRank = teens | tens | scale

// Classifies the number words above nine.
pub table number_rank(word: Str) -> NumberRank? {
  "ten" or "eleven" or "twelve" or "thirteen" or "fourteen" => :teens
  "fifteen" or "sixteen" or "seventeen" or "eighteen" or "nineteen" => :teens
  "twenty" or "thirty" or "forty" or "fifty"   => :tens
  "sixty" or "seventy" or "eighty" or "ninety" => :tens
  "hundred" or "thousand" or "million"         => :scale
  else                                         => none
}

// "St" is short for both Street and Saint, so all three count as one word.
pub table in_full(word: Str) -> Text? {
  "rd"            => "road"
  "st" or "saint" => "street"
  "ave" or "av"   => "avenue"
  "ln"            => "lane"
  "dr" or "dve"   => "drive"
  "ct" or "crt"   => "court"
  "cres"          => "crescent"
  "hwy"           => "highway"
  "fwy"           => "freeway"
  "tk" or "trk"   => "track"
  "pde"           => "parade"
  "tce"           => "terrace"
  "pl"            => "place"
  "ck"            => "creek"
  "mt"            => "mount"
  "nth"           => "north"
  "sth"           => "south"
  "ref"           => "reference"
  else            => none
}

// Whether it's an abbreviation that comes before the rest of a name.
pub fn is_short_title(word: Str) -> Bool {
  word is "mt" | "st" | "mr" | "mrs" | "ms" | "dr" | "no" | "nth" | "sth" | "capt" | "lt" | "ref"
}

// As the "No." of "Tanker No. 2" is.
pub fn is_number_label(word: Str) -> Bool { word is "no" | "number" }

// Whether it sounds like a digit, as the "to" in "Tanker 1 to base" does.
pub fn sounds_like_digit(word: Str) -> Bool {
  word is "oh" | "won" | "to" | "too" | "for" | "fore" | "ate"
}

const common_units = word_set("""
  l litre litres liter liters m metre metres meter meters km kms kilometre kilometres kmh kph ha
  hectare hectares acre acres kg kpa mm feet ft hours hrs minutes mins am pm degrees percent
  """)

// Only these are sure enough to show that figures are an amount and not a map reference, as in
// "1400 4000 litres".
pub fn is_common_unit(word: Str) -> Bool { common_units.has(word) }

const other_units = word_set("""
  lt ltr ltrs kl kilolitre kilolitres gallon gallons lpm kilometer kilometers mile miles cm
  centimetres millimetres yards inches mph knots kgs kilos kilograms tonne tonnes ton tons psi hour
  hr minute min seconds sec secs days oclock degree deg
  """)

// Any of these makes a number after a call sign a quantity.
pub fn is_any_unit(word: Str) -> Bool { is_common_unit(word) or other_units.has(word) }

const months = word_set("""
  jan january feb february mar march apr april may jun june jul july aug august sep sept september
  oct october nov november dec december
  """)

pub fn is_month(word: Str) -> Bool { months.has(word) }

const road_types = word_set("""
  road street avenue lane drive court crescent highway freeway track trail parade terrace place way
  close grove rise boulevard circuit
  """)

pub fn is_road_type(word: Str) -> Bool { road_types.has(word) }

const leading_words = word_set("""
  a an the my our your their its at to from on in of for by with near into onto via off past along
  towards toward behind between before after until and or but then if when is are was were has have
  will this i we they
  """)

// Whether it leads into the words after it, as "the", "at" and "and" do.
pub fn is_leading_word(word: Str) -> Bool { leading_words.has(word) }

const place_qualifiers = word_set("north south east west upper lower old new big little mount")

// Whether it makes one place's name into another's, as in "North Wattle Flat".
pub fn qualifies_place(word: Str) -> Bool { place_qualifiers.has(word) }

// As in "south west".
pub fn are_one_direction(first: Str, second: Str) -> Bool {
  first is "north" | "south" and second is "east" | "west"
}

const other_small_words = word_set("im ill you he she it me us them that be no not now so all")

// Whether it's a word of grammar, which nobody would take for a name.
pub fn is_small_word(word: Str) -> Bool { is_leading_word(word) or other_small_words.has(word) }

fn word_set(words: Str) -> Set<Text> { Set.of(words.words().map(word => Text(word))) }
