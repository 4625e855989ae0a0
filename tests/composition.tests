// A letter may be written as one character, or as a letter and marks.

import nearkeys { Decoder, Layout, Options, Point }
import unicode
import ./markings { Attempt, KeyNumber, expect_alike }

test "what I tapped teaches as much on Turkish capitals whose İ is taken apart" {
  options = Options { max_slips: each(0, 1) }
  learned = ["I\u{307} I G\u{303} A", "i ı g\u{303} a"].map(row => {
    var decoder = Decoder(Layout.of_rows([row], 20.0, 30.0), [], options)
    for x in [52.0, 12.0, 72.0] { decoder.tap(Point { x, y: 15.0 }) }
    expect decoder.confirm("g\u{303}ia") == 3
    decoder.offsets
  })

  expect learned[0] == learned[1]
}

// Each row has a key that reads as several characters, so it matters which word is taken for the
// literal reading. Some also have keys that compose or change places with their neighbors.
const composed_rows: List<Str> = [
  "é e ñ g\u{303} a \u{301}",
  "ệ ê e \u{323} \u{302} g\u{303}",
  "İ I G\u{303} A Î \u{307}",
  "i ı g\u{303} î \u{302} \u{323}",
  "가 각 \u{1100} \u{1161} \u{11a8} g\u{303}",
]

// Writes a word with the labels of some of a layout's keys.
fn labels(layout: Layout, keys: [KeyNumber?]) -> Text {
  keys.filter_map(it => it).map(key => copy layout.keys[key].letters).join("")
}

test "a keyboard offers and learns the same, whether its letters are composed or taken apart" (
  words: List<[KeyNumber?; 4]>,
  attempts: List<Attempt>,
) {
  for row in composed_rows {
    composed = Layout.of_rows([row], 20.0, 30.0)
    texts = words.map(keys => labels(composed, keys)).filter(text => text != "")
    expect_alike(composed, Layout.of_rows([unicode.nfd(row)], 20.0, 30.0), texts, attempts)
  }
}
