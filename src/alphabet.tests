// Spells a word on a row of one-letter keys, and returns those keys' labels.
fn typed_as(row: Str, word: Str) -> Text? {
  layout = Layout.of_rows([row], 1.0, 1.0)
  alphabet = Alphabet(layout)
  (try alphabet.spell(word)).map(letter => layout.keys[alphabet.keys[letter][0]].letters).join("")
}

test "case is ignored, in words and on keys" {
  expect typed_as("A b", "aBA") == "AbA"
  expect typed_as("д а", "Да") == "да"
}

test "an accent is typed only if the layout has it" {
  expect typed_as("a n o", "año") == "ano"
  expect typed_as("a n ñ o", "año") == "año"
  expect typed_as("a n ñ o", "an\u{303}o") == "año"
  expect typed_as("a n \u{303} o", "año") == "an\u{303}o"
  expect typed_as("g r o s", "größ") == "gross"
}

const accents = "\u{300}\u{301}\u{302}\u{303}\u{306}\u{308}\u{31b}\u{323}"

test "an accented key is used for its letter, whatever other accent a word adds to it" {
  plain = each("a", "e", "o", "u", "ι")
  (first, second) = (each(accents.char_list()), each(accents.char_list()))
  key = unicode.nfc("{plain}{first}")
  if first == second or key.char_count() > 1 { return }

  for word in ["{key}{second}", unicode.upper("{key}{second}")] {
    expect typed_as("{plain} {key} {second}", word) == "{key}{second}"
    expect typed_as("{plain} {key}", word) == key
    expect typed_as(key, word) == key
  }
}

test "punctuation is typed only if the layout has it" {
  expect typed_as("i t s", each("it's", "it’s", "it s")) == "its"
  expect typed_as("i t s '", each("it's", "it’s")) == "it's"
}

test "a word can't be typed if a letter or digit is missing, or nothing is left of it" {
  expect typed_as("a b", each("abc", "ab3", "aя", "", "...")) is none
}

test "a letter may be on several keys" {
  alphabet = Alphabet(Layout.of_rows(["aAb ca"], 1.0, 1.0))
  expect alphabet.keys == [[0, 1], [0], [1]]
}
