// A letter may be written as one character, or as a letter and marks.

import nearkeys { Decoder, Layout, Offset, Options, Point, Suggestion }
import unicode
import ./fixtures { even }
import ./markings { Attempt, KeyNumber, expect_alike }

test "what I tapped teaches as much on Turkish capitals whose İ is taken apart" {
  options = Options { max_slips: each(0, 1) }
  learned = ["I\u{307} I G\u{303} A", "i ı g\u{303} a"].map(row => {
    var decoder = Decoder(Layout.of_rows([row], 20.0, 30.0), [], options)
    for x in [52.0, 12.0, 72.0] { decoder.tap(Point { x, y: 15.0 }) }
    expect decoder.confirm("g\u{303}ia") == 3
    decoder.offsets
  })

  expect learned[0] == learned[1]
}

// Each row has a key that reads as several characters, so it matters which word is taken for the
// literal reading. Some also have keys that compose or change places with their neighbors.
const composed_rows: List<Str> = [
  "é e ñ g\u{303} a \u{301}",
  "ệ ê e \u{323} \u{302} g\u{303}",
  "İ I G\u{303} A Î \u{307}",
  "i ı g\u{303} î \u{302} \u{323}",
  "가 각 \u{1100} \u{1161} \u{11a8} g\u{303}",
]

// Writes a word with the labels of some of a layout's keys.
fn labels(layout: Layout, keys: [KeyNumber?]) -> Text {
  keys.filter_map(it => it).map(key => copy layout.keys[key].letters).join("")
}

test "a keyboard offers and learns the same, whether its letters are composed or taken apart" (
  words: List<[KeyNumber?; 4]>,
  attempts: List<Attempt>,
) {
  for row in composed_rows {
    composed = Layout.of_rows([row], 20.0, 30.0)
    texts = words.map(keys => labels(composed, keys)).filter(text => text != "")
    expect_alike(composed, Layout.of_rows([unicode.nfd(row)], 20.0, 30.0), texts, attempts)
  }
}

fn pressed(take decoder: Decoder, keys: [Int]) -> List<Suggestion> {
  for key in keys { decoder.press(key) }
  decoder.suggestions(9)
}

fn only(word: Str) -> List<Suggestion> { [Suggestion { word, score: 0.0, is_completion: false }] }

test "a key for the Hindi ड़ types that letter, and neither ड nor the dot" {
  (key, letter) = (each("\u{95c}", "ड\u{93c}"), each("\u{95c}", "ड\u{93c}"))
  (boy, without_dot, little) = ("ल{letter}का", "लडका", "ज\u{93c}रा")
  layout = Layout.of_rows(["ल {key} क ा ड ज र"], 20.0, 30.0)
  var decoder = Decoder(layout, even("{boy} {without_dot} {little}"))
  expect pressed(decoder, [0, 1, 2, 3]) == only(boy)
  expect pressed(decoder, [0, 4, 2, 3]) == only(without_dot)
  expect pressed(decoder, [5, 6, 3]) == only(little)

  for tapped in layout.keys[..4] { decoder.tap(tapped.center) }
  expect decoder.confirm(boy) == 4
  expect decoder.offsets.all(offset => offset == Offset {})
}

test "the Bengali য় and the Punjabi ਸ਼ each take one press" {
  bengali = each("হ\u{9df}\u{9c7}ছে", "হয\u{9bc}\u{9c7}ছে")
  layout = Layout.of_rows(["হ \u{9df} \u{9c7} ছ"], 20.0, 30.0)
  expect pressed(Decoder(layout, even(bengali)), [0, 1, 2, 3, 2]) == only(bengali)

  punjabi = each("\u{a36}", "ਸ\u{a3c}") + "ਹਿਰ"
  other = Layout.of_rows(["\u{a36} ਹ \u{0a3f} ਰ"], 20.0, 30.0)
  expect pressed(Decoder(other, even(punjabi)), [0, 1, 2, 3]) == only(punjabi)
}
