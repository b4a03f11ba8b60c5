// What the editor knows about English words. Each function takes a word in lower case.

pub type Digit = Int where 0 <= it <= 9

pub const digit_names: List<Text> = [
  "zero", "one", "two", "three", "four", "five", "six", "seven", "eight", "nine",
]

pub fn digit_named(word: Str) -> Digit? {
  if word == "niner" { return 9 }
  Digit.of(try digit_names.find_where(name => name == word))
}

pub type NumberRank = teens | tens | scale

// Classifies the number words above nine.
pub table number_rank(word: Str) -> NumberRank? {
  "ten" or "eleven" or "twelve" or "thirteen" or "fourteen" => :teens
  "fifteen" or "sixteen" or "seventeen" or "eighteen" or "nineteen" => :teens
  "twenty" or "thirty" or "forty" or "fifty"   => :tens
  "sixty" or "seventy" or "eighty" or "ninety" => :tens
  "hundred" or "thousand" or "million"         => :scale
  else                                         => none
}

// "St" is short for both Street and Saint, so all three count as one word.
pub table in_full(word: Str) -> Text? {
  "rd"            => "road"
  "st" or "saint" => "street"
  "ave" or "av"   => "avenue"
  "ln"            => "lane"
  "dr" or "dve"   => "drive"
  "ct" or "crt"   => "court"
  "cres"          => "crescent"
  "hwy"           => "highway"
  "fwy"           => "freeway"
  "tk" or "trk"   => "track"
  "pde"           => "parade"
  "tce"           => "terrace"
  "pl"            => "place"
  "ck"            => "creek"
  "mt"            => "mount"
  "nth"           => "north"
  "sth"           => "south"
  "ref"           => "reference"
  else            => none
}

// Whether it's an abbreviation that comes before the rest of a name.
pub fn is_short_title(word: Str) -> Bool {
  word is "mt" | "st" | "mr" | "mrs" | "ms" | "dr" | "no" | "nth" | "sth" | "capt" | "lt" | "ref"
}
