import nearkeys { Decoder, Layout, Options, Point, Suggestion }
import ./helpers/fixtures {
  centers, even, key_of, keypad, offered, press_out, qwerty, tap_out, weighted,
}
import ./helpers/paths { slowed }

// Swipes in straight lines between the letters' keys.
fn swipe_out(edit decoder: Decoder, letters: Str) {
  decoder.swipe(centers(decoder.layout, letters))
}

const lookalikes = "tap pat top pot were wet we pop popo trap part hello help hell world word a"

test "a swipe finds the word whose keys it passes in order" {
  word = each(lookalikes.words().list())
  var decoder = Decoder(qwerty(), even(lookalikes))
  swipe_out(edit decoder, word)
  expect offered(decoder, 1) == [word]
}

test "a swipe that cuts its corners still finds the word" {
  var decoder = Decoder(qwerty(), even(lookalikes))
  path = [(57.0, 33.0), (40.0, 22.0), (31.0, 14.0), (60.0, 20.0), (86.0, 23.0), (83.0, 7.0)]
  decoder.swipe(path.map(((x, y)) => Point { x, y }))
  expect offered(decoder, 1) == ["hello"]
}

test "weight decides between words that have the same path" {
  var decoder = Decoder(qwerty(), weighted([("to", 2.0), ("too", 3.0), ("tool", 9.0)]))
  swipe_out(edit decoder, "to")
  expect offered(decoder, 2) == ["too", "to"]
  expect decoder.suggestions(9).all(it => not it.is_completion)
  expect decoder.literal() == "tyuio"
}

test "keys along one straight line can only be told apart by weight" {
  (heavy, light) = each(("tip", "top"), ("top", "tip"))
  var decoder = Decoder(qwerty(), weighted([(heavy, 2.0), (light, 1.0)]))
  swipe_out(edit decoder, "tp")
  expect offered(decoder, 2) == [heavy, light] and decoder.suggestions(1)[0].score == 0.0
}

test "a slow swipe finds the same word as a quick one" {
  (word, other) = each(("from", "for"), ("said", "she"), ("said", "some"))
  var decoder = Decoder(qwerty(), even("{word} {other}"), Options { beam_width: 1 })
  decoder.swipe(slowed(centers(qwerty(), word), gap: each(100.0, 0.3)))
  expect offered(decoder, 1) == [word]
}

test "a swipe that barely moves is one letter" {
  var decoder = Decoder(qwerty(), even("a as"))
  decoder.swipe([Point { x: 9.0, y: 30.0 }, Point { x: 12.0, y: 31.0 }])
  expect offered(decoder, 2) == ["a", "as"]
}

test "a swipe works on shared keys, and on a letter's second key" {
  var phone = Decoder(keypad(), even("hello good world"))
  swipe_out(edit phone, "hello")
  expect offered(phone, 1) == ["hello"]

  var split = Decoder(Layout.of_rows(["a b c d a"], 1.0, 1.0), even("cad cd cab"))
  split.swipe([2.5, 4.5, 3.5].map(x => Point { x, y: 0.5 }))
  expect offered(split, 1) == ["cad"]
}

test "swipes and taps can make one word, and are undone one at a time" {
  var decoder = Decoder(qwerty(), even("swim swims swam slim"))
  tap_out(edit decoder, "s")
  after_tap = decoder.suggestions(9)
  swipe_out(edit decoder, "wim")
  after_swipe = decoder.suggestions(9)
  expect after_swipe[0].word == "swim"
  tap_out(edit decoder, "s")
  expect offered(decoder, 1) == ["swims"]

  decoder.undo()
  expect decoder.suggestions(9) == after_swipe
  decoder.undo()
  expect decoder.suggestions(9) == after_tap
}

test "a word that's swiped in pieces doesn't push others out of a beam that has room for them" {
  words = even("internationally internationalization interpretation misunderstanding")
  var decoder = Decoder(qwerty(), words)
  for piece in "int ern ati ona lly".words() { swipe_out(edit decoder, piece) }
  expect offered(decoder, 1) == ["internationally"]
  expect offered(decoder, 9).size == 4
}

test "a swiped word isn't crowded out by its own prefixes" {
  (layout, word, beam_width) = each((qwerty(), "too", 1), (keypad(), "moon", 3))
  var decoder = Decoder(layout, even(word), Options { beam_width })
  swipe_out(edit decoder, word)
  expect offered(decoder, 9) == [word]
}

test "a prefix that's over the beam's width partway through a swipe isn't followed" {
  // The second word fits the whole path far better, but the first one's prefix leads on the way.
  (leader, best) = each(("qz", "wp"), ("qwz", "qap"), ("qwez", "qwsp"))
  beam_width = each(1, 2)
  var decoder = Decoder(qwerty(), even("{leader} {best}"), Options { beam_width })
  swipe_out(edit decoder, "qp")
  expect offered(decoder, 9).has(best) == (beam_width == 2)
}

test "a full beam goes by weight as well as fit, partway through a swipe" {
  var decoder =
    Decoder(qwerty(), weighted([("qp", 1.0), ("wp", 1000.0)]), Options { beam_width: 1 })
  swipe_out(edit decoder, "qp")
  expect offered(decoder, 9) == ["wp"]
}

test "only the last input decides whether a word is completed" {
  var decoder = Decoder(qwerty(), even("swimming"))
  swipe_out(edit decoder, "swi")
  expect decoder.suggestions(9).map(it => it.is_completion) == [false]

  if each(true, false) { tap_out(edit decoder, "m") } else { press_out(edit decoder, "m") }
  expect decoder.suggestions(9)
    == [Suggestion { word: "swimming", score: -4.0, is_completion: true }]

  swipe_out(edit decoder, "mi")
  expect decoder.suggestions(9).map(it => it.is_completion) == [false]
}

test "a confirmed swipe teaches where it began, and swipes use what's been learned" {
  var decoder = Decoder(qwerty(), even("top"))
  low = centers(qwerty(), "top").map(it => Point { ..it, y: it.y + 6.0 })
  decoder.swipe(low)
  before = decoder.suggestions(1)[0].score
  expect decoder.confirm("top") == 1
  expect decoder.offsets[key_of(qwerty(), 't')].y > 0.0
  decoder.swipe(low)
  expect decoder.suggestions(1)[0].score > before
}

test "a swipe that can't be measured is refused" {
  var decoder = Decoder(Layout.of_rows(["a"], 1.0, 1.0), even("a"))
  expect decoder.swipe([]) fails :empty_swipe
  expect decoder.swipe([0.0, F64.nan()].map(x => Point { x, y: 0.0 })) fails :not_finite
  expect decoder.swipe([-1e308, 1e308].map(x => Point { x, y: 0.0 })) fails :swipe_too_long
  expect decoder.literal() == ""
}
