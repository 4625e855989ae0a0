// Spells a word on a row of one-letter keys, and returns those keys' labels.
fn typed_as(row: Str, word: Str) -> Text? {
  layout = Layout.of_rows([row], 1.0, 1.0)
  alphabet = Alphabet(layout)
  (try alphabet.spell(word)).map(letter => layout.keys[alphabet.keys[letter][0]].letters).join("")
}

test "case is ignored, in words and on keys" {
  expect typed_as("A b", "aBA") == "AbA"
  expect typed_as("д а", "Да") == "да"
}

test "an accent is typed only if the layout has it" {
  expect typed_as("a n o", "año") == "ano"
  expect typed_as("a n ñ o", "año") == "año"
  expect typed_as("a n ñ o", "an\u{303}o") == "año"
  expect typed_as("a n \u{303} o", "año") == "an\u{303}o"
  expect typed_as("g r o s", "größ") == "gross"
}

test "punctuation is typed only if the layout has it" {
  expect typed_as("i t s", each("it's", "it’s", "it s")) == "its"
  expect typed_as("i t s '", each("it's", "it’s")) == "it's"
}

test "a word can't be typed if a letter or digit is missing, or nothing is left of it" {
  expect typed_as("a b", each("abc", "ab3", "aя", "", "...")) is none
}

test "a letter may be on several keys" {
  alphabet = Alphabet(Layout.of_rows(["aAb ca"], 1.0, 1.0))
  expect alphabet.keys == [[0, 1], [0], [1]]
}
