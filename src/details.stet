// A detail is a part of a message that's said without a pause, and repeated back.
import ./numbers { are_unbroken }
import ./tokens { Token }

pub type Kind =
  | call_sign
  | unnumbered    // a call sign that's typed without its number
  | leading_name  // says whose call sign follows, as "Dixons Creek" does before "Tanker 1"
  | name          // any other that isn't listed
  | road
  | map_reference
  | bracketed  // whatever the writer put in [square brackets]
  | code
  | number

// The tokens from `start` up to `end`.
pub data Detail { kind: Kind, start: Size, end: Size }

// Returns the name from `start` that leads the call sign at `call_sign`. Nothing keeps two details
// together unless they overlap, so the name takes in the call sign's first word.
pub fn Detail.leading_name(start: Size, call_sign: Size) -> Detail {
  Detail { kind: :leading_name, start, end: call_sign + 1 }
}

pub fn Detail.has(self, at: Int) -> Bool { @start <= at < @end }

// Whether a pause before the token at `at` would fall inside it.
pub fn Detail.is_split_at(self, at: Int) -> Bool { @start < at < @end }

// Whether the writer may put a pause in it with a bar.
pub fn Detail.gives_way_to_bar(self) -> Bool {
  match @kind {
    :name | :road | :number => true
    :call_sign | :unnumbered | :leading_name | :map_reference | :code | :bracketed => false
  }
}

// Whether a detail of one of these kinds holds the token at `at`.
pub fn is_in_detail(details: [Detail], at: Int, kinds: [Kind] = Kind.all) -> Bool {
  details.any(detail => detail.has(at) and kinds.has(detail.kind))
}

// Whether a pause before the token at `at` would fall inside a detail of one of these kinds.
pub fn cuts_detail(details: [Detail], at: Int, kinds: [Kind] = Kind.all) -> Bool {
  details.any(detail => detail.is_split_at(at) and kinds.has(detail.kind))
}

// Whether a detail of one of these kinds starts with the token at `at`.
pub fn starts_detail(details: [Detail], at: Int, kinds: [Kind] = Kind.all) -> Bool {
  details.any(detail => detail.start == at and kinds.has(detail.kind))
}

// Whether a detail of one of these kinds ends just before the token at `at`.
pub fn follows_detail(details: [Detail], at: Int, kinds: [Kind] = Kind.all) -> Bool {
  details.any(detail => detail.end == at and kinds.has(detail.kind))
}

pub spec fn is_covered(at: Int, details: [Detail]) -> Bool {
  any detail in details { detail.start <= at < detail.end }
}

pub spec fn have_no_breaks(details: [Detail], tokens: [Token]) -> Bool {
  every detail in details { are_unbroken(tokens, detail.start, detail.end) }
}

// Whether a call sign starts with the detail's last word.
pub spec fn runs_into_call_sign(detail: Detail, details: [Detail]) -> Bool {
  any other in details { other.kind is :call_sign and other.start == detail.end - 1 }
}

// Whether each name that's said to lead a call sign does.
pub spec fn lead_call_signs(names: [Detail], details: [Detail]) -> Bool {
  every name in names {
    if name.kind is :leading_name { runs_into_call_sign(name, details) }
  }
}
