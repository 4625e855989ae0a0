// The caller's list decides which words are offered, and how much each one weighs.

import nearkeys { Decoder, Layout, Point }
import ./helpers/fixtures { even, offered, press_out, readme_decoder, scores, weighted }

// On the README's keyboard, these land on v, just beside c, and then on a and t.
const taps = [Point { x: 93.0, y: 74.0 }, Point { x: 22.0, y: 47.0 }, Point { x: 88.0, y: 12.0 }]

test "a word that's listed twice is offered once, with the sum of its weights" {
  var repeated = readme_decoder(weighted([("cat", 30.0), ("car", 40.0), ("cat", 30.0)]))
  var summed = readme_decoder(weighted([("cat", 60.0), ("car", 40.0)]))
  for point in taps[..2] {
    repeated.tap(point)
    summed.tap(point)
  }

  expect offered(repeated, 9) == ["cat", "car"]
  expect repeated.suggestions(9) == summed.suggestions(9)
}

test "an unknown word that's been confirmed is still only a literal reading" {
  var decoder = readme_decoder(weighted([("cat", 50.0), ("car", 40.0)]))
  for point in taps { decoder.tap(point) }
  decoder.confirm("vat")
  for point in taps { decoder.tap(point) }
  expect decoder.literal() == "vat" and offered(decoder, 9) == ["cat", "car"]
}

test "words that differ in their bytes are both offered, even if they look alike" {
  var decoder = readme_decoder(weighted([("caf\u{e9}", 2.0), ("cafe\u{301}", 1.0)]))
  press_out(edit decoder, "cafe")
  expect offered(decoder, 9) == ["caf\u{e9}", "cafe\u{301}"]
}

test "words that only differ in case are both offered, in the order of their bytes" {
  var decoder = readme_decoder(weighted([("us", 1.0), ("US", 1.0)]))
  press_out(edit decoder, "us")
  expect scores(decoder) == [("US", 0.0), ("us", 0.0)]
  expect decoder.suggestions(9).all(it => not it.is_completion)
}

test "a symbol with no key is left out" {
  var decoder = readme_decoder(weighted([("c++", 1.0)]))
  press_out(edit decoder, "c")
  expect offered(decoder, 9) == ["c++"] and not decoder.suggestions(1)[0].is_completion
}

test "a Korean word needs keys with the joining letters" {
  expect Decoder(Layout.of_rows(["ㄱ ㅏ"], 1.0, 1.0), even("가")) fails :cannot_type("가")

  var decoder = Decoder(Layout.of_rows(["\u{1100} \u{1161}"], 1.0, 1.0), even("가"))
  press_out(edit decoder, "\u{1100}\u{1161}")
  expect offered(decoder, 9) == ["가"]
}
