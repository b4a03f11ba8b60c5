// A detail is a part of a message that's said without a pause, and repeated back.
import ./numbers { are_unbroken }
import ./tokens { Token }

// `bracketed` is whatever the writer put in [square brackets], `name` is one that isn't listed, and
// `unnumbered` is a call sign that's typed without its number.
pub type Kind = call_sign | road | map_reference | bracketed | code | number | name | unnumbered

// The tokens from `start` up to `end`.
pub data Detail { kind: Kind, start: Size, end: Size }

pub fn Detail.has(self, at: Int) -> Bool { @start <= at < @end }

// Whether a pause before the token at `at` would fall inside it.
pub fn Detail.is_split_at(self, at: Int) -> Bool { @start < at < @end }

// Whether a detail of one of these kinds holds the token at `at`.
pub fn is_in_detail(details: [Detail], at: Int, kinds: [Kind] = Kind.all) -> Bool {
  details.any(detail => detail.has(at) and kinds.has(detail.kind))
}

// Whether a pause before the token at `at` would fall inside a detail of one of these kinds.
pub fn cuts_detail(details: [Detail], at: Int, kinds: [Kind] = Kind.all) -> Bool {
  details.any(detail => detail.is_split_at(at) and kinds.has(detail.kind))
}

// Whether a detail of one of these kinds starts with the token at `at`.
pub fn starts_detail(details: [Detail], at: Int, kinds: [Kind] = Kind.all) -> Bool {
  details.any(detail => detail.start == at and kinds.has(detail.kind))
}

// Whether a detail of one of these kinds ends just before the token at `at`.
pub fn follows_detail(details: [Detail], at: Int, kinds: [Kind] = Kind.all) -> Bool {
  details.any(detail => detail.end == at and kinds.has(detail.kind))
}

// Whether this name says whose call sign follows, as "St Andrews" does in "St Andrews Tanker 2".
pub fn Detail.is_start_of_call_sign(self, details: [Detail]) -> Bool {
  starts_detail(details, @end - 1, [:call_sign])
}

// Whether the writer may put a pause in it with a bar.
pub fn Detail.gives_way_to_bar(self, details: [Detail]) -> Bool {
  match @kind {
    :road | :number => true
    :name => not @is_start_of_call_sign(details)
    :call_sign | :unnumbered | :map_reference | :code | :bracketed => false
  }
}

pub spec fn is_covered(at: Int, details: [Detail]) -> Bool {
  any detail in details { detail.start <= at < detail.end }
}

pub spec fn have_no_breaks(details: [Detail], tokens: [Token]) -> Bool {
  every detail in details { are_unbroken(tokens, detail.start, detail.end) }
}
