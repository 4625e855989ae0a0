import nearkeys { Decoder, Options }
import ./helpers/fixtures { centers, even, offered, press_out, qwerty, tap_out }

test "undoing a tap brings back the words that it pushed out of the beam" {
  var decoder = Decoder(qwerty(), even("cat cut cot vat"), Options { beam_width: 2 })
  tap_out(edit decoder, "c")
  before = decoder.suggestions(9)
  expect offered(decoder, 9).has("vat")

  tap_out(edit decoder, "i")
  expect not offered(decoder, 9).has("vat")
  expect decoder.undo() is some(:tap(_))
  expect decoder.suggestions(9) == before and decoder.literal() == "c"
}

test "undoing recovers from a press that no word fits" {
  var decoder = Decoder(qwerty(), even("cat"))
  press_out(edit decoder, "cq")
  expect offered(decoder, 9) == []
  expect decoder.undo() == :press(0)
  expect offered(decoder, 9) == ["cat"]
}

test "undoing a swipe returns its whole path" {
  var decoder = Decoder(qwerty(), even("cat"))
  path = centers(qwerty(), "cat")
  decoder.swipe(path)
  expect decoder.undo() == :swipe(path)
}

test "there's nothing to undo after a word is cleared" {
  var decoder = Decoder(qwerty(), even("cat"))
  tap_out(edit decoder, "ca")
  decoder.clear()
  expect decoder.undo() is none
  expect decoder.literal() == "" and offered(decoder, 9) == []
}
