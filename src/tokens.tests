fn texts(message: Str) -> List<Text> { tokenize(message).map(token => token.text) }
fn keys(message: Str) -> List<Text> { tokenize(message).map(token => token.key) }

expect texts("").is_empty() and texts(" ?! ").is_empty()
expect texts("(Tanker2), go to K12!") == ["Tanker", "2", "go", "to", "K", "12"]

expect texts("O'Brien’s 'hut' on 21st St, 5km")
  == ["O'Brien’s", "hut", "on", "21st", "St", "5", "km"]

expect texts("Café\u{a0}Rd — ½ full") == ["Café", "Rd", "½", "full"]
expect keys("MT O'Brien’s Café Rd two") == ["mount", "obriens", "cafe", "road", "2"]

test "a comma or a point inside a number doesn't end the clause" {
  expect not starts_clause(tokenize(each("4,000", "2.5", "14:30", "a.m")), 1)
  expect starts_clause(tokenize(each("4,00", "4, 000", "2. 5", "stop.Go", "stop\ngo")), 1)
}

test "a name goes on after an abbreviation's full stop, but not after a sentence's" {
  expect can_continue_name(tokenize("Mt. Misery"), 1)
  expect not can_continue_name(tokenize("Tanker. Two"), 1)
}

test "the tokens and the signs between them make up the whole message" (message: Text) {
  tokens = tokenize(message)
  if tokens.is_empty() {
    expect not message.chars.any(is_letter_or_digit)
    return
  }

  expect tokens[0].before + as_typed(tokens) + tokens[tokens.size - 1].after == message
  expect tokens.all(token => message[token.offset..].starts_with(token.text))
}
