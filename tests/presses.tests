import nearkeys { Decoder, Layout, Options }
import ./helpers/fixtures { even, keypad, offered, press_out, tap_out, weighted }

test "presses give just the words that are on those keys, by weight" {
  words = weighted([("gone", 2.0), ("good", 9.0), ("home", 5.0), ("food", 99.0), ("goods", 9.0)])
  var decoder = Decoder(keypad(), words)
  press_out(edit decoder, "home")
  expect offered(decoder, 9) == ["good", "home", "gone", "goods"]
  expect decoder.literal() == "gmmd" and decoder.literal_keys() == [3, 5, 5, 2]
}

test "a tap on a shared key is uncertain, and mixes with presses" {
  var decoder = Decoder(keypad(), even("good hood rood goop"))
  tap_out(edit decoder, "g")
  press_out(edit decoder, "ood")
  expect offered(decoder, 9) == ["good", "hood", "rood"]
}

test "two switches are enough, in any alphabet" {
  var decoder = Decoder(Layout.of_rows(["абвгде нопрст"], 1.0, 1.0), even("да нет он"))
  press_out(edit decoder, "нет")
  expect offered(decoder, 9) == ["нет"] and decoder.literal() == "нан"
}

test "a Vietnamese word is typed with its vowel's own key, and then its tone" {
  var decoder = Decoder(Layout.of_rows(["v i e ê t \u{323}"], 1.0, 1.0), even("việt"))
  press_out(edit decoder, "viê\u{323}t")
  expect offered(decoder, 9) == ["việt"]
}

test "of prefixes that fit equally, a full beam keeps the heaviest" {
  words = weighted([("a", 1.0), ("b", 3.0), ("c", 2.0)])
  var decoder = Decoder(keypad(), words, Options { beam_width: 1 })
  press_out(edit decoder, "a")
  expect offered(decoder, 9) == ["b"]
}

test "the beam keeps 256 prefixes unless it's told otherwise" {
  words = even(List.filled_by(512, number => number.to_radix(2, 9)).join(" "))
  var decoder = Decoder(Layout.of_rows(["01"], 1.0, 1.0), words)
  for _ in 0..9 { decoder.press(0) }
  expect offered(decoder, 999).size == 256
}

test "a press of a key that isn't there is refused" {
  key = each(-1, 9)
  var decoder = Decoder(keypad(), even("a"))
  expect decoder.press(key) fails :no_such_key(_)
  expect decoder.literal() == ""
}
