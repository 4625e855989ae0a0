// Which keys type a straight, a curly and a Ukrainian apostrophe.

import nearkeys { Decoder, Layout, Point, Suggestion }
import /bench/trials { qwerty_rows }
import ./helpers/fixtures { even, offered, press_out, tap_out, weighted }
import ./helpers/marking_checks { Attempt, expect_alike, expect_typed_by }

fn english_with(apostrophes: Str) -> Decoder {
  rows = [qwerty_rows[0], "{qwerty_rows[1]} {apostrophes}", qwerty_rows[2]]
  Decoder(Layout.of_rows(rows, 20.0, 30.0), weighted([("don't", 100.0), ("donut", 1.0)]))
}

test "a curly key types a straight apostrophe, and each is shown as it was given" {
  var decoder = english_with("’")
  press_out(edit decoder, "don’t")
  expect decoder.suggestions(9) == [Suggestion { word: "don't", score: 0.0, is_completion: false }]
  expect decoder.literal() == "don’t"
}

test "a tap on a curly key is scored and learned from as a straight apostrophe" {
  var decoder = english_with("’")
  tap_out(edit decoder, "don’t", right: 2.0)
  expect offered(decoder, 9) == ["don't", "donut"]
  expect decoder.suggestions(9).map(it => it.score) == [-0.155, -14.729]
  expect decoder.confirm("don't") == 5
}

test "an apostrophe is only left out if there's no key for either kind" {
  (keys, expected) = each(("", "don't"), ("'", ""), ("’", ""), ("' ’", ""))
  var decoder = english_with(keys)
  press_out(edit decoder, "dont")
  expect offered(decoder, 9).join(" ") == expected
}

test "with a key for each apostrophe, each types its own" {
  (typed, expected) = each(("don't", "don't"), ("don’t", ""))
  var decoder = english_with("' ’")
  press_out(edit decoder, typed)
  expect offered(decoder, 9).join(" ") == expected
}

test "an acute accent in place of an apostrophe is a symbol, and is left out" {
  var decoder = Decoder(Layout.of_rows(["d o n t {each("'", "ʼ")}"], 20.0, 30.0), even("don´t"))
  press_out(edit decoder, "dont")
  expect decoder.suggestions(9) == [Suggestion { word: "don´t", score: 0.0, is_completion: false }]
}

const balls = "м'яч мʼяч м’яч"

test "a lone Ukrainian apostrophe key types all three kinds, and isn't left out" {
  var decoder = Decoder(Layout.of_rows(["м ʼ я ч"], 20.0, 30.0), even(balls))
  press_out(edit decoder, "мʼяч")
  expect decoder.suggestions(9)
    == balls.words().map(word => Suggestion { word, score: 0.0, is_completion: false })
  expect decoder.literal() == "мʼяч"

  decoder.clear()
  press_out(edit decoder, "мяч")
  expect offered(decoder, 9) == []
}

test "beside another apostrophe key, the Ukrainian one only types its own" {
  other = each("'", "’")
  (typed, expected) = each(("мʼяч", "мʼяч"), ("м{other}яч", "м'яч м’яч"))
  var decoder = Decoder(Layout.of_rows(["м ʼ я ч {other}"], 20.0, 30.0), even(balls))
  press_out(edit decoder, typed)
  expect offered(decoder, 9).join(" ") == expected
}

// What's pressed for a piece of a word, by the apostrophes that the layout has.
table Piece | text: Str | on_straight: Str | on_curly: Str | on_both: Str | on_neither: Str {
  a         | "a"       | "a"              | "a"           | "a"          | "a"
  b         | "b"       | "b"              | "b"           | "b"          | "b"
  straight  | "'"       | "'"              | "’"           | "'"          | ""
  curly     | "’"       | "'"              | "’"           | "’"          | ""
  opening   | "‘"       | "'"              | "’"           | "'"          | ""
  modifier  | "\u{2bc}" | "'"              | "’"           | "'"          | ""
}

// Each word ends in a letter, so that something is left of it on every layout.
fn written(pieces: [Piece?], form: fn(Piece) -> Text) -> Text {
  pieces.filter_map(it => it).map(form).join("") + "a"
}

test "any word is typed with the apostrophes that the layout has" (words: List<[Piece?; 4]>) {
  for apostrophes in ["'", "’", "ʼ", "' ’", "’ '", ""] {
    keys_for = Map.of(
      words,
      word => (
        written(word, it => it.text),
        written(word, it => match apostrophes {
          "'" => it.on_straight
          "’" => it.on_curly
          "ʼ" => it.on_straight.replace("'", "ʼ")
          "" => it.on_neither
          else => it.on_both
        }),
      ),
    )

    expect_typed_by(Layout.of_rows(["a b {apostrophes}"], 20.0, 30.0), keys_for)
  }
}

test "a lone apostrophe offers and learns the same, whichever way it's marked" (
  words: List<[Piece?; 4]>,
  attempts: List<Attempt>,
) {
  set_time_limit(120s)
  texts = words.map(word => written(word, it => it.text))

  // It has a key of its own, or shares two, or is among keys that read as several characters.
  for row in ["a ' b c d e", "a' 'b b c d e", "a ' b g\u{303} कि \u{301}"] {
    for marks in [["'", "’"], ["'", "ʼ"], ["’", "ʼ"]] {
      layouts = marks.map(mark => Layout.of_rows([row.replace("'", mark)], 20.0, 30.0))
      expect_alike(layouts[0], layouts[1], texts, attempts)
    }
  }
}

test "a large apostrophe key gives a swipe the same scores, whichever way it's marked" {
  offers = ["'", each("’", "ʼ")].map(mark => {
    var keys = copy Layout.of_rows(["a {mark}"], 20.0, 30.0).keys
    keys[1].height = 90.0
    var decoder = Decoder(Layout(keys), even("a a' 'a"))
    decoder.swipe([keys[0].center, Point { x: 30.0, y: 50.0 }])
    decoder.suggestions(9)
  })

  expect offers[0] == offers[1]
}

test "what I tapped teaches a key at a time, whichever apostrophe I confirm it with" {
  key = each("'", "’", "ʼ")
  var decoder = Decoder(Layout.of_rows(["a {key} b g\u{303}"], 20.0, 30.0), [])
  tap_out(edit decoder, "{key}ga")
  expect decoder.confirm(each("'g\u{303}a", "’g\u{303}a", "ʼg\u{303}a")) == 3
}
