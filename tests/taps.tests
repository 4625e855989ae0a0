import nearkeys { Decoder, Layout, Options, Point, Suggestion }
import ./helpers/fixtures { even, offered, press_out, qwerty, tap_out, weighted }

test "nothing is suggested before the first tap" {
  decoder = Decoder(qwerty(), even("a cat"))
  expect decoder.suggestions(5) == [] and decoder.literal() == ""
}

test "taps on neighboring keys find the word, and the literal reading is kept apart" {
  var decoder = Decoder(qwerty(), even("hello world jelly"))
  tap_out(edit decoder, "hwllp")
  expect offered(decoder, 2) == ["hello", "jelly"]
  expect decoder.literal() == "hwllp" and decoder.literal_keys() == [15, 1, 18, 18, 9]
}

test "the nearer key wins, unless the other word is much heavier" {
  (weight, expected) = each((1.0, "cat"), (1.5, "cat"), (10.0, "vat"))
  var decoder = Decoder(qwerty(), weighted([("cat", 1.0), ("vat", weight)]))
  tap_out(edit decoder, "cat", right: 4.0)
  expect offered(decoder, 1) == [expected]
}

test "a started word is completed, unless that's turned off" {
  completes_words = each(true, false)
  var decoder = Decoder(qwerty(), even("in inside"), Options { completes_words })
  tap_out(edit decoder, "in")
  all = [
    Suggestion { word: "in", score: 0.0, is_completion: false },
    Suggestion { word: "inside", score: -4.0, is_completion: true },
  ]
  expect decoder.suggestions(5) == all[..if completes_words { 2 } else { 1 }]
}

test "by default each tap or press is one letter, so a missed or an extra one isn't corrected" {
  (typed, expected) = each(("ct", ""), ("cat", "cat"), ("caat", ""))
  var decoder = Decoder(qwerty(), even("cat"), Options { completes_words: false })
  if each(true, false) { tap_out(edit decoder, typed) } else { press_out(edit decoder, typed) }
  expect offered(decoder, 5).join(" ") == expected and decoder.literal() == typed
}

test "a word is suggested with its capitals, accents and punctuation" {
  (typed, word) = each(("paris", "Paris"), ("cafe", "café"), ("dont", "don't"))
  var decoder = Decoder(qwerty(), even("Paris café don't"))
  tap_out(edit decoder, typed)
  expect offered(decoder, 1) == [word]
}

test "either of a letter's keys types it" {
  var decoder = Decoder(Layout.of_rows(["a b c a"], 1.0, 1.0), even("a b c"))
  decoder.tap(Point { x: each(0.5, 3.5), y: 0.5 })
  expect decoder.suggestions(1) == [Suggestion { word: "a", score: 0.0, is_completion: false }]
}

test "a rare word that's tapped perfectly survives the narrowest beam" {
  words = weighted([("cat", 1e-300), ("vat", 1e300), ("car", 1e300)])
  var decoder = Decoder(qwerty(), words, Options { beam_width: 1 })
  tap_out(edit decoder, "cat")
  expect offered(decoder, 5) == ["cat"]
}

test "there's a literal reading when no word fits" {
  var decoder = Decoder(qwerty(), even(each("", "a")))
  tap_out(edit decoder, "xq")
  decoder.tap(Point { x: 500.0, y: -500.0 })
  expect decoder.suggestions(5) == [] and decoder.literal() == "xqp"
}

test "a tap that isn't finite is refused" {
  var decoder = Decoder(qwerty(), even("a"))
  expect decoder.tap(Point { x: 0.0, y: each(F64.nan(), F64.infinity()) }) fails :not_finite
  expect decoder.literal() == ""
}

test "words that can't be typed are refused, or can be filtered out first" {
  words = even("yes да r2d2")
  expect Decoder(qwerty(), words) fails :cannot_type("r2d2")
  expect nearkeys.typable_words(qwerty(), words) == even("yes")
}
