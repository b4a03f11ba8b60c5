// The words and letters that a map reference is written with. These go by the tokens alone, and
// mustn't ask what's glued or where a clause starts, since `joins` uses them to answer that.
import ./english
import ./tokens { Token }

// What a word says will come next: the number of a page or a zone, a position, or the second half
// of a position.
pub type Cue = sheet | position | second_half

pub table cue_of(key: Str) -> Cue? {
  "map" or "page" or "sheet" or "zone" or "melway" or "melways" or "ubd" => :sheet
  "mga" or "mgrs" or "utm"               => :sheet
  "grid" or "reference" or "gr" or "mgr" => :position
  "coordinates" or "coords"              => :position
  "easting" or "eastings" or "lat" or "latitude" => :position
  "northing" or "northings" or "long" or "lon" or "longitude" => :second_half
  else                                   => none
}

pub fn is_cue(token: Token) -> Bool { cue_of(token.key) is not none }

// These give a position to a kilometre, to a hundred metres, and to one.
pub const fewest_figures = 4
pub const usual_figures = 6
pub const most_figures = 10

// These may come between a word such as "grid" and its figures.
pub fn is_filler(key: Str) -> Bool {
  key is "is" | "at" | "pg" | "position" | "square" or english.is_number_label(key)
}

pub fn is_grid_letters(token: Token) -> Bool {
  token.is_single_letter()
    or token.text.size <= 3
      and token.is_capitals()
      and not english.is_small_word(token.key)
      and cue_of(token.key) is none
}

pub fn is_compass_letter(token: Token) -> Bool {
  token.text is "N" | "S" | "E" | "W" | "mE" | "mN"
    or token.key is "n" | "s" | "e" | "w" and token.before.is_empty()
}

pub fn is_zone(token: Token) -> Bool { token.text.to_int() is some(46..=59) }

// Whether it's the square in "55H BE 123 456" or "55h cu 123 456", which would otherwise be a word.
// After "50L", it's likelier to be one.
pub fn is_zone_square(tokens: [Token], at: Size) -> Bool {
  if at < 2 { return false }
  [zone, band, square, figures, ..] = tokens[at - 2..] else return false
  is_zone(zone)
    and band.before.is_empty()
    and band.key is "g" | "h" | "j" | "k"
    and square.text.size == 2
    and square.text.bytes.all(byte => byte.is_letter())
    and (if square.is_capitals() {
      band.is_capitals()
    } else {
      not english.is_small_word(square.key)
    })
    and figures.figure_count() >= 3
}
