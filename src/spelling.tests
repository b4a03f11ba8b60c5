fn spelled(word: Str, is_call_sign: Bool = false) -> List<Text> {
  spelling(word, Alphabet.standard(), is_call_sign)
}

expect spelled("Bell") == ["I spell Bell: Bravo Echo Lima Lima"]
expect spelled("O'Bé") == ["I spell O'Bé: Oscar apostrophe Bravo Echo"]
expect spelled("ØłĐæ") == ["I spell ØłĐæ: Oscar Lima Delta Alpha Echo"]
expect spelled("X-ray") == ["I spell X-ray: X-ray hyphen Romeo Alpha Yankee"]
expect spelled("Weiß") == ["I spell Weiß: Whiskey Echo India Sierra Sierra"]
expect spelled("Firecom") == ["I spell Firecom:", "Foxtrot India Romeo Echo", "Charlie Oscar Mike"]

expect spelled("Firecom", is_call_sign: true)
  == ["I spell Firecom: Foxtrot India Romeo Echo Charlie Oscar Mike"]

type Letter = u8 where 'a' <= it <= 'z'

test "a spelling has every letter in order, at most six at a time" (letters: List<Letter>) {
  word = letters.map(letter => "{Char(letter)}").join("")
  groups = spelled(word).map(line => line.cut(':').1 else line[..]).map(line => line.words().list())
  expect groups.all(group => group.size <= 6)
  expect groups.flat_map(group => group.map(name => name[0].lower_ascii())) == word.bytes
}
