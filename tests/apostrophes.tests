// Which keys type a straight and a curly apostrophe.

import nearkeys { Decoder, Layout, Suggestion }
import ./fixtures { offered, press_out, tap_out, weighted }

fn english_with(apostrophes: Str) -> Decoder {
  rows = ["q w e r t y u i o p", "a s d f g h j k l {apostrophes}", "z x c v b n m"]
  Decoder(Layout.of_rows(rows, 20.0, 30.0), weighted([("don't", 100.0), ("donut", 1.0)]))
}

test "a curly key types a straight apostrophe, and each is shown as it was given" {
  var decoder = english_with("’")
  press_out(edit decoder, "don’t")
  expect decoder.suggestions(9) == [Suggestion { word: "don't", score: 0.0, is_completion: false }]
  expect decoder.literal() == "don’t"
}

test "a tap on a curly key is scored and learned from as a straight apostrophe" {
  var decoder = english_with("’")
  tap_out(edit decoder, "don’t", right: 2.0)
  expect offered(decoder, 9) == ["don't", "donut"]
  expect decoder.suggestions(9).map(it => it.score) == [-0.155, -14.729]
  expect decoder.confirm("don't") == 5
}

test "an apostrophe is only left out if there's no key for either kind" {
  (keys, expected) = each(("", "don't"), ("'", ""), ("’", ""), ("' ’", ""))
  var decoder = english_with(keys)
  press_out(edit decoder, "dont")
  expect offered(decoder, 9).join(" ") == expected
}

test "with a key for each apostrophe, each types its own" {
  (typed, expected) = each(("don't", "don't"), ("don’t", ""))
  var decoder = english_with("' ’")
  press_out(edit decoder, typed)
  expect offered(decoder, 9).join(" ") == expected
}
