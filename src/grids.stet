// Reads a reference that's made of groups of figures, such as "grid 123 456", "Melway 45 K12" or
// "55H 0345678 5812345".
import ./angles { group_end, is_fraction, is_latitude, is_longitude, is_minutes_or_seconds }
import ./english
import ./numbers { are_unbroken, figures_said }
import ./positions { can_cross, degrees_end }
import ./ranges { range_at }
import ./reference_words {
  Cue, cue_of, fewest_figures, is_compass_letter, is_filler, is_grid_letters, is_zone,
  is_zone_square, most_figures, usual_figures,
}
import ./tokens { Token, starts_clause }

// Whether what's at `start` says that a reference follows, and isn't just some figures.
pub fn is_announced(tokens: [Token], start: Size) -> Bool {
  cue_of(tokens[start].key) is some(:sheet | :position) and not is_in_plate(tokens, start)
    or starts_with_sheet(tokens, start)
}

// Whether a word such as GR is only some of a code, as in "1GR-2SW" and "GR-2SW". It isn't if six
// figures follow, as in "6528GR123456".
fn is_in_plate(tokens: [Token], at: Size) -> Bool {
  [cue, next, ..] = tokens[at..] else return false
  if not cue.is_capitals() or cue.text.size > 3 { return false }

  leads_symbols = next.before is "" | "-"
  follows_symbols = tokens.get(at - 1) is some(previous)
    and (previous.is_digits() or previous.is_capitals())
    and (cue.before == "" or cue.before == "-" and leads_symbols)
  has_more_letters = leads_symbols
    and next.is_digits()
    and tokens.get(at + 2) is some(letters)
    and letters.before is "" | "-"
    and is_grid_letters(letters)
    and not letters.is_single_letter()
  (follows_symbols or has_more_letters)
    and next.figure_count() < usual_figures
    and bare_pair_end(tokens, at + 1) is none
}

// Whether it starts as "45 K12" or "55H 0345678 5812345" does.
fn starts_with_sheet(tokens: [Token], start: Size) -> Bool {
  [sheet, letters, next, ..] = tokens[start..] else return false
  if not sheet.is_digits() or not is_grid_letters(letters) or starts_clause(tokens, start + 1) {
    return false
  }

  if is_minutes_or_seconds(tokens, start) or is_fraction(tokens, start) { return false }
  if not can_cross(tokens, start + 2) or range_at(tokens, start + 2)?.is_sure == true {
    return false
  }

  // "4x4", "1h45" and "1m80" are sums and measures.
  is_measure = letters.text is "h" | "m" and letters.before.is_empty() and next.before.is_empty()
  if letters.key == "x" or is_measure and next.figure_count() < usual_figures { return false }

  is_square = sheet.text.size <= 3 and letters.is_single_letter() and next.before.is_empty()
  is_australian_zone = is_zone(sheet)
    and (not letters.is_single_letter() or letters.key is "f" | "g" | "h" | "j" | "k" | "l")
  is_square
    or is_australian_zone and (next.figure_count() >= 3 or is_grid_letters(next))
    or is_zone_square(tokens, start + 2)
}

// Returns the position after the reference that's announced at `start`, if it has any figures.
pub fn announced_end(tokens: [Token], start: Size) -> Size? {
  claim if result is some(end) { are_unbroken(tokens, start, end) }

  read_parts(tokens, start, is_announced: true).sure_end()
}

// With no word to announce it, a reference has to be a pair, such as "123 456".
pub fn bare_pair_end(tokens: [Token], start: Size) -> Size? {
  if not tokens[start].is_digits() { return none }
  progress = read_parts(tokens, start, is_announced: false)
  [first, second] = progress.groups else return none
  end = try progress.sure_end()
  is_amount = tokens.get(end) is some(next)
    and english.is_common_unit(next.key)
    and not starts_clause(tokens, end)
  is_list = second.follows_comma and second.figures < 5
  if first.figures >= 3
      and first.is_plain
      and first.pairs_with(second)
      and second.figures >= first.figures
      and not is_amount
      and not is_list {
    end
  } else {
    none
  }
}

// Some figures that are written together, such as "123", "37.8136" or "37° 48'".
data Group {
  figures: Size,
  is_plain: Bool,
  is_latitude: Bool,
  is_longitude: Bool,
  follows_comma: Bool,
  end: Size,
}

fn group_at(tokens: [Token], start: Size) -> Group {
  end = group_end(tokens, start)
  Group {
    figures: if tokens[start].is_digits() {
      tokens[start..end].sum(token => token.figure_count())
    } else {
      figures_said(tokens, start).size
    },
    is_plain: end == start + 1,
    is_latitude: is_latitude(tokens, start),
    is_longitude: is_longitude(tokens, start),
    follows_comma: tokens[start].before.has(','),
    end,
  }
}

// An easting in metres has six figures and its northing has seven, so long groups needn't match.
// Before anything shorter, six figures are a whole reference.
fn Group.pairs_with(self, next: Group) -> Bool {
  if next.is_longitude and @is_latitude { return true }
  if @is_plain and @figures == usual_figures { return next.figures > usual_figures }
  if @figures >= 5 and next.figures >= 5 {
    return next.is_plain or not @is_plain or next.figures > usual_figures
  }

  @figures == next.figures and @is_plain == next.is_plain
}

// What a reference is made of.
type Part = figures(Group) | compass_letter | letters(Lead) | cue(Cue) | filler | of

// What came just before some figures.
type Lead = word | second_half | sheet(figures: Size) | letter | letters

// "A grid of 4 streets" isn't a reference, and "grid 1234 ABC123" ends in a plate. So what's after
// "of", or after such letters, only counts once there's enough. Until then it ends at `end`.
data Doubt { end: Size? }

// How much of a reference has been read.
data Progress {
  is_announced: Bool,
  is_sheet_next: Bool,
  lead: Lead = :word,
  // The figures since `lead`.
  groups: List<Group> = [],
  // The position after the last figures, and any compass letter of theirs.
  end: Size? = none,
  doubt: Doubt? = none,
}

fn read_parts(tokens: [Token], start: Size, is_announced: Bool) -> Progress {
  claim if result.sure_end() is some(end) { are_unbroken(tokens, start, end) }

  var progress = Progress { is_announced, is_sheet_next: is_announced }, at = start
  while at < tokens.size and (at == start or can_cross(tokens, at)) {
    invariant are_unbroken(tokens, start, at)
    invariant if progress.end is some(end) { end <= at }
    invariant if progress.sure_end() is some(end) { end <= at }

    part = progress.part_at(tokens, at) else break
    at = if part is :figures(group) { group.end } else { at + 1 }
    progress.add(part, at)
  }

  progress
}

// Returns the part that starts at `at`, if the reference goes on there.
fn Progress.part_at(self, tokens: [Token], at: Size) -> Part? {
  token = tokens[at]
  if token.figure_count() > 0 or @takes_word(tokens, at) {
    group = group_at(tokens, at)
    starts_another = @end is not none and degrees_end(tokens, at) is not none
    return if @takes_group(group) and not starts_another { :figures(group) } else { none }
  }

  if @takes_compass_letter(tokens, at) { return :compass_letter }

  // With nothing to announce it, a reference is only figures and their compass letters.
  if not @is_announced { return none }
  if @groups.is_empty() and is_filler(token.key) and not is_zone_square(tokens, at) {
    return :filler
  }

  if token.key == "of" and tokens.get(at - 1)?.key is some("grid" | "reference" | "gr") {
    return :of
  }

  if cue_of(token.key) is some(cue) and (cue is :second_half or @groups.is_empty()) {
    return :cue(cue)
  }

  if not @takes_letters(tokens, at) { return none }
  :letters(if token.is_single_letter() or token.names_letter { :letter } else { :letters })
}

// `end` is the position after the part.
fn Progress.add(edit self, part: Part, end: Size) {
  match part {
    :figures(group) => @add_group(group)
    :compass_letter => @end = end
    :letters(lead) => {
      could_be_plate = lead is :letters and @figures() >= fewest_figures
      if could_be_plate and @doubt is none { @doubt = Doubt { end: @end } }
      @start_after(lead, is_sheet_next: false)
    }
    :cue(:second_half) => @start_after(:second_half, is_sheet_next: false)
    :cue(cue) => @start_after(:word, is_sheet_next: cue is :sheet)
    :of => @doubt = Doubt { end: @end }
    :filler => {}
  }
}

fn Progress.add_group(edit self, group: Group) {
  if @is_sheet_next and group.figures < usual_figures {
    @lead = :sheet(group.figures)
  } else {
    @groups.push(group)
  }

  if @groups.size >= 2 or @is_complete() { @doubt = none }
  @is_sheet_next = false
  @end = group.end
}

fn Progress.start_after(edit self, lead: Lead, is_sheet_next: Bool) {
  @lead = lead
  @groups.clear()
  @is_sheet_next = is_sheet_next
}

fn Progress.sure_end(self) -> Size? {
  if @doubt is some(doubt) { doubt.end } else { @end }
}

fn Progress.figures(self) -> Int { @groups.sum(group => group.figures) }

fn Progress.is_complete(self) -> Bool { @figures() >= usual_figures }

// Whether it ends in a street directory's square, such as K12.
fn Progress.ends_square(self) -> Bool {
  @lead is :letter and @groups.last() is some(last) and last.figures <= 2
}

fn Progress.takes_group(self, next: Group) -> Bool {
  last = @groups.last()
    else return @lead is not :sheet(_) or next.figures >= 3 or @lead == :sheet(next.figures)

  // A square has no more figures after it, and nor has a whole northing or longitude.
  if @ends_square() { return false }
  if @lead is :second_half and (last.figures >= 5 or last.is_longitude) { return false }

  // After a zone, six figures are only an easting.
  has_zone = @lead is :letter | :sheet(2)
  if has_zone and @groups.size == 1 and last.figures == 6 and next.is_plain and next.figures >= 5 {
    return true
  }

  // A mistyped reference, such as "grid 123 45", stays together too.
  if not last.pairs_with(next) {
    could_have_fraction = last.figures is 2 | 3  // as in "lat 37 48.81"
    could_be_unfinished = last.is_plain
      and (next.is_plain or could_have_fraction)
      and not @is_complete()
      and not next.follows_comma
    return could_be_unfinished and (@lead is :word | :second_half or next.figures >= 5)
  }

  if last.figures <= 2 { return @figures() < most_figures }
  @groups.size == 1 or not @groups[@groups.size - 2].pairs_with(last)
}

// Whether a word such as "oh" or "twenty" is more of a reference that's typed as it's said.
fn Progress.takes_word(self, tokens: [Token], at: Size) -> Bool {
  @is_announced
    and at > 0
    and not tokens[at - 1].is_digits()
    and not figures_said(tokens, at).is_empty()
    and (not @is_complete() or @figures() % 2 == 1 or tokens[at].key == "oh")
}

// As after the figures of "345678 E". A letter after a whole reference may start a code instead.
fn Progress.takes_compass_letter(self, tokens: [Token], at: Size) -> Bool {
  @groups.last() is some(last)
    and last.figures >= 3
    and is_compass_letter(tokens[at])
    and not (@is_complete() and starts_code(tokens, at))
}

// As the K of "Melway 45 K12" and the BE of "55H BE 123 456".
fn Progress.takes_letters(self, tokens: [Token], at: Size) -> Bool {
  (is_grid_letters(tokens[at]) or tokens[at].names_letter or is_zone_square(tokens, at))
    and not @is_complete()
    and (not @ends_square() or is_square(tokens, at))
}

// Whether it's like the K13 in "Melway 45 K12 K13", and isn't a word or the start of a plate.
pub fn is_square(tokens: [Token], at: Size) -> Bool {
  [letter, figures, ..] = tokens[at..] else return false
  (letter.names_letter
      or letter.is_single_letter() and (letter.is_capitals() or figures.before.is_empty()))
    and 1 <= figures.figure_count() <= 2
    and tokens.get(at + 2)?.before != ""
}

// Whether it's a letter that's written with the few figures after it, and apart from those before.
pub fn starts_code(tokens: [Token], at: Size) -> Bool {
  [letter, figures, ..] = tokens[at..] else return false
  letter.is_single_letter()
    and letter.before != ""
    and figures.before == ""
    and 1 <= figures.figure_count() <= fewest_figures
}
