import nearkeys { Decoder, Layout }
import ./fixtures { even, keypad, offered, press_out, tap_out, weighted }

test "presses give just the words that are on those keys, by weight" {
  words = weighted([("gone", 2.0), ("good", 9.0), ("home", 5.0), ("food", 99.0), ("goods", 9.0)])
  var decoder = Decoder(keypad(), words)
  press_out(edit decoder, "home")
  expect offered(decoder, 9) == ["good", "home", "gone", "goods"]
  expect decoder.literal() == "gmmd" and decoder.literal_keys() == [3, 5, 5, 2]
}

test "a tap on a shared key is uncertain, and mixes with presses" {
  var decoder = Decoder(keypad(), even("good hood rood goop"))
  tap_out(edit decoder, "g")
  press_out(edit decoder, "ood")
  expect offered(decoder, 9) == ["good", "hood", "rood"]
}

test "two switches are enough, in any alphabet" {
  var decoder = Decoder(Layout.of_rows(["абвгде нопрст"], 1.0, 1.0), even("да нет он"))
  press_out(edit decoder, "нет")
  expect offered(decoder, 9) == ["нет"] and decoder.literal() == "нан"
}

test "a press of a key that isn't there is refused" {
  key = each(-1, 9)
  var decoder = Decoder(keypad(), even("a"))
  expect decoder.press(key) fails :no_such_key(_)
  expect decoder.literal() == ""
}
