// Puts a message's short forms in full. The rest of the editor then reads that, as if it were
// typed.
import ./brigade { LocalWord }
import ./details { Detail, cuts_detail, starts_detail }
import ./recognition { Recognition }
import ./rewrites { Rewrite, Stretch, all_read, all_typed, unchanged }
import ./short_forms { Mention, ShortForm, follows_number, mentions_at }
import ./tokens { Token, joined }
import ./vocabulary { Vocabulary }

// Whether it's the whole message, in order, with nothing changed but listed short forms.
pub spec fn is_expansion_of(expansion: Rewrite, message: Str, forms: [ShortForm]) -> Bool {
  expansion.is_from(message) and change_only(expansion.stretches, forms)
}

spec fn change_only(stretches: [Stretch], forms: [ShortForm]) -> Bool {
  every stretch in stretches {
    stretch.read == stretch.typed or any form in forms { puts_in_full(stretch, form) }
  }
}

// A space may be added after a number, and a short form may take its own full stop with it.
spec fn puts_in_full(stretch: Stretch, form: ShortForm) -> Bool {
  (typed, read) = (stretch.typed.bytes, stretch.read.bytes)
  (short, full) = (form.short.bytes, form.full.bytes)
  typed == short and (read == full or read == " ".bytes + full)
    or typed == short + ".".bytes and (read == full or read == full + " ".bytes)
}

// Returns what's recognized in the message once its short forms are in full.
pub fn expand(message: Str, vocabulary: Vocabulary) -> Recognition {
  claim is_expansion_of(result.expansion, message, vocabulary.brigade.short_forms)

  forms = vocabulary.brigade.short_forms
  typed = Recognition.of(Rewrite.of([unchanged(message)]), vocabulary)
  var starts = List<Size>()
  for at in 0..typed.tokens.size {
    if not mentions_at(typed.tokens, at, forms).is_empty() { starts.push(at) }
  }

  if starts.is_empty() { return typed }
  kept = kept_by_names(starts, typed, vocabulary)
  Recognition.of(replace_forms(typed.tokens, typed.details, forms, kept), vocabulary)
}

// "St Andrews Cl" is only seen to be St Andrews Close once its Cl is in full. So this tries the
// message without replacing the short forms that could be a name's own, and returns those that are.
fn kept_by_names(starts: [Size], typed: Recognition, vocabulary: Vocabulary) -> List<Size> {
  tokens = typed.tokens
  brigade = vocabulary.brigade
  doubtful = starts.filter(at => brigade.words.any(word => would_keep(word, tokens[at])))
  if doubtful.is_empty() or doubtful.size == starts.size { return [] }

  trial =
    Recognition.of(replace_forms(tokens, typed.details, brigade.short_forms, doubtful), vocabulary)
  doubtful.filter(at => {
    trial.typed_extents.find_where(word => word.start == tokens[at].offset) is some(place)
      and is_left_alone(trial.tokens, trial.details, place, place + 1)
  })
}

// Whether it's a word or a letter of this call sign, or a word of this road but not its last.
fn would_keep(word: LocalWord, typed: Token) -> Bool {
  match word.kind {
    :call_sign => word.tokens.any(listed => listed.key == typed.key)
      or typed.is_single_letter()
        and word.tokens[..word.tokens.size - 1].any(listed => listed.is_number())
    :road => word.tokens[..word.tokens.size - 1].any(listed => listed.key == typed.key)
    :standard_word => false
  }
}

// `kept` has more positions at which to leave a short form alone.
fn replace_forms(tokens: [Token], details: [Detail], forms: [ShortForm], kept: [Size]) -> Rewrite {
  require not tokens.is_empty()
  claim all_typed(result.stretches) == tokens[0].before.bytes + joined(tokens)
  claim all_read(result.stretches) == result.text.bytes and change_only(result.stretches, forms)

  var stretches: List<Stretch> = [unchanged(tokens[0].before)], at = 0
  while at < tokens.size {
    // The stretches so far are the message, up to the token at `at`.
    invariant at <= tokens.size
    invariant all_typed(stretches) == tokens[0].before.bytes + joined(tokens[..at])
    invariant change_only(stretches, forms)

    longest = mentions_at(tokens, at, forms)
      .filter(mention => not is_left_alone(tokens, details, at, mention.end))
      .max_by(mention => mention.end)
    if longest is some(mention) and not kept.has(at) {
      prove mention.is_at(tokens, at) and forms.has(mention.form)
      prove joined(tokens[..mention.end]) == joined(tokens[..at]) + joined(tokens[at..mention.end])
      stretches += in_full(tokens, details, at, mention)
      at = mention.end
    } else {
      stretches.push(unchanged(tokens[at].text + tokens[at].after))
      at += 1
    }
  }

  Rewrite.of(stretches)
}

// Returns the stretches for a short form and what comes between it and the next token.
fn in_full(tokens: [Token], details: [Detail], start: Size, mention: Mention) -> List<Stretch> {
  claim all_typed(result)
    == mention.form.short.bytes + mention.ending.bytes + tokens[mention.end - 1].after.bytes
  claim every stretch in result {
    stretch.read == stretch.typed or puts_in_full(stretch, mention.form)
  }

  (form, after) = (mention.form, mention.ending + tokens[mention.end - 1].after)
  if follows_number(tokens, start) {
    return [Stretch { typed: form.short, read: " " + form.full }, unchanged(after)]
  }

  // The full stop in "Mt. Dandenong" would end a sentence after "Mount".
  is_in_name = cuts_detail(details, mention.end, [:name, :leading_name, :unnumbered])
  if is_in_name and after.strip_prefix(".") is some(rest) {
    read = if rest.is_empty() { form.full + " " } else { form.full }
    return [Stretch { typed: form.short + ".", read }, unchanged(rest)]
  }

  [Stretch { typed: form.short, read: form.full }, unchanged(after)]
}

// Whether a short form from `start` up to `end` is part of something that's said as it's typed.
fn is_left_alone(tokens: [Token], details: [Detail], start: Size, end: Size) -> Bool {
  details.any(
    detail => detail.start < end and start < detail.end and match detail.kind {
      :map_reference | :call_sign | :bracketed => true
      :road => end < detail.end
      // "2SW" is only a number and its short form.
      :code => end < detail.end
        or start <= detail.start
        or not tokens[detail.start..start].all(token => token.is_digits())
      // "St Andrews" is part of the call sign St Andrews Tanker 2, even if that isn't listed.
      :leading_name => true
      // So is a call sign with no number, if another starts at its last word.
      :unnumbered => starts_detail(details, detail.end - 1, [:call_sign])
      :name | :number => false
    }
  )
}
