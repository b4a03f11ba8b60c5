// Recognizes map references. Where figures could be one reference or two numbers, they're taken as
// a reference, since a pause inside one does more harm.
import ./english
import ./numbers { number_end }
import ./tokens { Token, can_continue_name, starts_clause }

// What a word says will come next: the number of a page or a zone, a position, or the second half
// of a position.
type Cue = sheet | position | second_half

table cue_of(key: Str) -> Cue? {
  "map" or "page" or "sheet" or "zone" or "melway" or "melways" or "ubd" => :sheet
  "mga" or "mgrs" or "utm"               => :sheet
  "grid" or "reference" or "gr" or "mgr" => :position
  "easting" or "eastings" or "lat" or "latitude" => :position
  "northing" or "northings" or "long" or "lon" or "longitude" => :second_half
  else                                   => none
}

// These give a position to a hundred metres, and to one.
const usual_figures = 6
const most_figures = 10

// Returns the position after the map reference that starts at `start`, if one does.
pub fn reference_end(tokens: [Token], start: Size) -> Size? {
  require start < tokens.size

  if is_announced(tokens, start) { return read(tokens, start, expects_sheet: true).end }

  bare_pair_end(tokens, start)
}

// Whether what's at `start` says that a reference follows, and isn't just some figures.
pub fn is_announced(tokens: [Token], start: Size) -> Bool {
  cue_of(tokens[start].key) is some(:sheet | :position) or starts_with_sheet(tokens, start)
}

// Whether it starts as "45 K12" or "55H 0345678 5812345" does.
fn starts_with_sheet(tokens: [Token], start: Size) -> Bool {
  [sheet, letters, next, ..] = tokens[start..] else return false
  if not sheet.is_digits() or not is_grid_letters(letters) or starts_clause(tokens, start + 1) {
    return false
  }

  is_square = sheet.text.size <= 3 and letters.is_single_letter() and next.before.is_empty()
  is_australian_zone = sheet.text.to_int() is some(46..=59)
  is_square or is_australian_zone and (next.figure_count() >= 3 or is_grid_letters(next))
}

// With no word to announce it, a reference has to be a pair, such as "123 456" or "-37.81, 144.96".
fn bare_pair_end(tokens: [Token], start: Size) -> Size? {
  if not tokens[start].is_digits() { return none }
  reading = read(tokens, start, expects_sheet: false)
  [first, second] = reading.groups else return none
  end = try reading.end
  if second.is_longitude { return end }

  is_amount =
    tokens.get(end) is some(next) and english.is_unit(next.key) and not starts_clause(tokens, end)
  is_list = second.follows_comma and second.figures < 5
  if first.figures >= 3
      and first.is_plain
      and first.pairs_with(second)
      and not is_amount
      and not is_list {
    end
  } else {
    none
  }
}

// Some figures that are written together, such as "123", "37.8136" or "37° 48'".
data Group { figures: Size, is_plain: Bool, is_longitude: Bool, follows_comma: Bool, end: Size }

fn group_at(tokens: [Token], start: Size) -> Group {
  first = tokens[start]
  var end = if first.is_digits() { number_end(tokens, start) } else { start + 1 }
  while end < tokens.size and is_minutes_or_seconds(tokens[end]) { end = number_end(tokens, end) }

  Group {
    figures: tokens[start..end].sum(token => token.figure_count()),
    is_plain: end == start + 1,
    is_longitude: first.figure_count() == 3
      and first.text.starts_with("1")
      and (first.after.starts_with("°") or first.after == "." and end > start + 1),
    follows_comma: first.before.has(','),
    end,
  }
}

fn is_minutes_or_seconds(token: Token) -> Bool {
  token.is_digits() and token.text.size <= 2 and token.before.trim() is "°" | "'" | "’" | "′"
}

// An easting in metres has six figures and its northing has seven, so long groups needn't match.
fn Group.pairs_with(self, next: Group) -> Bool {
  @figures == next.figures or min(@figures, next.figures) >= 5 or next.is_longitude
}

// How much of a reference has been read. `groups` has the figures since its last word or letters.
data Reading { groups: List<Group> = [], end: Size? = none }

fn Reading.figures(self) -> Int { @groups.sum(group => group.figures) }

fn Reading.is_complete(self) -> Bool { @figures() >= usual_figures }

// `lead` is what came just before the groups.
fn Reading.takes(self, next: Group, lead: Lead) -> Bool {
  last = @groups.last()
    else return lead is not :sheet(_) or next.figures >= 3 or lead == :sheet(next.figures)

  // A street directory's square, such as K12, has nothing after it.
  if lead is :letter and last.figures <= 2 { return false }

  // A mistyped reference, such as "grid 123 45", stays together too.
  if not last.pairs_with(next) {
    could_be_unfinished = last.is_plain and not @is_complete() and not next.follows_comma
    return could_be_unfinished and (lead is :word or next.figures >= 5)
  }

  if last.figures <= 2 { return @figures() < most_figures }
  @groups.size == 1 or not @groups[@groups.size - 2].pairs_with(last)
}

type Lead = word | sheet(figures: Size) | letter | letters

fn read(tokens: [Token], start: Size, expects_sheet: Bool) -> Reading {
  var reading = Reading {}, lead = Lead.word, is_sheet_next = expects_sheet, at = start
  while at < tokens.size and (at == start or can_cross(tokens, at)) {
    token = tokens[at]
    if token.figure_count() > 0 {
      group = group_at(tokens, at)
      if not reading.takes(group, lead) { break }
      if is_sheet_next and group.figures < usual_figures {
        lead = :sheet(group.figures)
      } else {
        reading.groups.push(group)
      }

      is_sheet_next = false
      at = group.end
      reading.end = at
    } else if reading.groups.last() is some(last)
        and last.figures >= 3
        and is_compass_letter(token) {
      at += 1
      reading.end = at
    } else if reading.groups.is_empty() and token.key is "is" | "at" | "number" | "square" {
      at += 1
    } else if cue_of(token.key) is some(cue)
        and (cue is :second_half or reading.groups.is_empty()) {
      reading.groups.clear()
      lead = :word
      is_sheet_next = cue is :sheet
      at += 1
    } else if expects_sheet and is_grid_letters(token) and not reading.is_complete() {
      reading.groups.clear()
      lead = if token.is_single_letter() { :letter } else { :letters }
      is_sheet_next = false
      at += 1
    } else {
      break
    }
  }

  reading
}

// A reference goes on after a comma or a colon, but not into the next sentence.
fn can_cross(tokens: [Token], at: Size) -> Bool {
  can_continue_name(tokens, at) or tokens[at].before.bytes.any(byte => byte is ',' | ':')
}

pub fn is_grid_letters(token: Token) -> Bool {
  token.is_single_letter()
    or token.text.size <= 3
      and token.is_capitals()
      and not english.is_small_word(token.key)
      and cue_of(token.key) is none
}

fn is_compass_letter(token: Token) -> Bool {
  token.text is "N" | "S" | "E" | "W" | "mE" | "mN"
    or token.key is "n" | "s" | "e" | "w" and token.before.is_empty()
}
