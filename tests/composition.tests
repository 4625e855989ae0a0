// A letter may be written as one character, or as a letter and marks.

import nearkeys { Decoder, Layout, Offset, Options, Point, Suggestion }
import unicode
import ./helpers/fixtures { even, finished, offered }
import ./helpers/marking_checks { Attempt, KeyNumber, expect_alike }

test "what I tapped teaches as much on Turkish capitals whose İ is taken apart" {
  options = Options { max_slips: each(0, 1) }
  learned = ["I\u{307} I G\u{303} A", "i ı g\u{303} a"].map(row => {
    var decoder = Decoder(Layout.of_rows([row], 20.0, 30.0), [], options)
    for x in [52.0, 12.0, 72.0] { decoder.tap(Point { x, y: 15.0 }) }
    expect decoder.confirm("g\u{303}ia") == 3
    decoder.offsets
  })

  expect learned[0] == learned[1]
}

// Each row has a key that reads as several characters, so it matters which word is taken for the
// literal reading. Some also have keys that compose or change places with their neighbors.
const composed_rows: List<Str> = [
  "é e ñ g\u{303} a \u{301}",
  "ệ ê e \u{323} \u{302} g\u{303}",
  "İ I G\u{303} A Î \u{307}",
  "i ı g\u{303} î \u{302} \u{323}",
  "가 각 \u{1100} \u{1161} \u{11a8} g\u{303}",
  "\u{95c} ड \u{93c} \u{95b}\u{95e} \u{929} कि",
  "\u{fb2c} \u{fb2a} ש \u{5bc} \u{5b8} g\u{303}",
  "\u{f43} \u{f42} \u{f73}\u{f7a} \u{9cb}\u{9cc} \u{344} g\u{303}",
]

// Writes a word with the labels of some of a layout's keys.
fn labels(layout: Layout, keys: [KeyNumber?]) -> Text {
  keys.filter_map(it => it).map(key => copy layout.keys[key].letters).join("")
}

type Attempts = List<Attempt> where it.size <= 24

test "a keyboard offers and learns the same, whether its letters are composed or taken apart" (
  words: List<[KeyNumber?; 4]>,
  attempts: Attempts,
) {
  set_time_limit(120s)
  for row in composed_rows {
    composed = Layout.of_rows([row], 20.0, 30.0)
    texts = words.map(keys => labels(composed, keys)).filter(text => text != "")
    expect_alike(composed, Layout.of_rows([unicode.nfd(row)], 20.0, 30.0), texts, attempts)
  }
}

fn offers_for_keys(take decoder: Decoder, keys: [Int]) -> List<Suggestion> {
  for key in keys { decoder.press(key) }
  decoder.suggestions(9)
}

fn only(word: Str) -> List<Suggestion> { [finished(word, 0.0, 0)] }

test "a key for the Hindi ड़ types that letter, and neither ड nor the dot" {
  (key, letter) = (each("\u{95c}", "ड\u{93c}"), each("\u{95c}", "ड\u{93c}"))
  (boy, without_dot, little) = ("ल{letter}का", "लडका", "ज\u{93c}रा")
  layout = Layout.of_rows(["ल {key} क ा ड ज र"], 20.0, 30.0)
  var decoder = Decoder(layout, even("{boy} {without_dot} {little}"))
  expect offers_for_keys(decoder, [0, 1, 2, 3]) == only(boy)
  expect offers_for_keys(decoder, [0, 4, 2, 3]) == only(without_dot)
  expect offers_for_keys(decoder, [5, 6, 3]) == only(little)

  for tapped in layout.keys[..4] { decoder.tap(tapped.center) }
  expect decoder.confirm(boy) == 4
  expect decoder.offsets.all(offset => offset == Offset {})
}

test "the Bengali য় and the Punjabi ਸ਼ each take one press" {
  bengali = each("হ\u{9df}\u{9c7}ছে", "হয\u{9bc}\u{9c7}ছে")
  layout = Layout.of_rows(["হ \u{9df} \u{9c7} ছ"], 20.0, 30.0)
  expect offers_for_keys(Decoder(layout, even(bengali)), [0, 1, 2, 3, 2]) == only(bengali)

  punjabi = each("\u{a36}", "ਸ\u{a3c}") + "ਹਿਰ"
  other = Layout.of_rows(["\u{a36} ਹ \u{0a3f} ਰ"], 20.0, 30.0)
  expect offers_for_keys(Decoder(other, even(punjabi)), [0, 1, 2, 3]) == only(punjabi)
}

test "a key for the Arabic لا types one of its two letters at a time" {
  var decoder = Decoder(Layout.of_rows(["س لا م"], 20.0, 30.0), even("سلام"))
  expect offers_for_keys(decoder, [0, 1, 1, 2]) == only("سلام")

  for key in [0, 1, 2] { decoder.press(key) }
  expect decoder.suggestions(9) == [] and decoder.literal() == "سلم"
}

// Every character that Unicode also writes as several.
fn composites() -> List<Text> {
  chars = List.filled_by(0x11_0000, code => u32(code)).filter_map(code => Char.of(code))
  chars.map(char => "{char}").filter(text => unicode.nfd(text).char_count() > 1)
}

// Whether a key types just these of the words, and a tap on it teaches that key.
fn types(row: Str, key: Int, wanted: [Text], others: [Text]) -> Bool {
  layout = Layout.of_rows([row], 20.0, 30.0)
  words = even((wanted + others).join(" "))
  var decoder = Decoder(layout, words, Options { completes_words: false })
  decoder.press(key)
  if offered(decoder, 9).sorted() != wanted.sorted() { return false }

  decoder.clear()
  for word in wanted {
    decoder.tap(layout.keys[key].center)
    if decoder.confirm(word) != 1 { return false }
  }

  decoder.offsets.all(offset => offset == Offset {})
}

test "any letter that Unicode has as one character takes one press, however it's written" {
  failing = composites().filter(letter => {
    apart = unicode.nfd(letter)
    parts = apart.char_list().map(part => "{part}")

    // The two added marks have no key, and the first sorts in among many letters' own marks.
    forms: List<Text> = [letter, apart, "{letter}\u{5b0}", "{apart}\u{951}"]

    // Marks that share a key are a list of marks.
    can_share = unicode.is_letter(letter.char_list()[0])
    not [letter, apart].all(key => {
      types("{key} {parts.join(" ")}", 0, forms, parts)
        and (not can_share or types("1 2{key}3", 1, forms + ["2", "3"], ["1"]))
    })
  })

  expect failing.map(letter => Int(letter.char_list()[0]).hex(4)) == []
}

test "a capital whose small letter is one character takes one press too" {
  (small, capital) = each(("ǰ", "J\u{30c}"), ("ẖ", "H\u{331}"), ("\u{390}", "\u{3aa}\u{301}"))
  expect types(each(small, capital), 0, [small, capital], [])
}

test "a key that lists marks types each of them, even if two could be one character" {
  (letter, marks) = each(("x", "\u{308}\u{301}\u{300}"), ("ཀ", "\u{f72}\u{f7a}\u{f71}"))
  words = marks.char_list().map(mark => "{letter}{mark}")
  decoder = Decoder(Layout.of_rows(["{letter} {marks}"], 20.0, 30.0), even(words.join(" ")))
  expect offers_for_keys(decoder, [0, 1]).map(it => it.word) == words.sorted()
}

test "a letter with no key of its own is typed by its parts, in Unicode's order" {
  decoder =
    Decoder(Layout.of_rows(["ש \u{5b8} \u{5c1} \u{fb2b}"], 20.0, 30.0), even("\u{fb2a}\u{5b8}"))
  expect offers_for_keys(decoder, [0, 1, 2]) == only("\u{fb2a}\u{5b8}")
}

test "a key that's shared by such letters reads as the first, however it's written" {
  failing = composites().filter(letter => {
    [letter, unicode.nfd(letter)].any(key => {
      var decoder = Decoder(Layout.of_rows([key + key], 20.0, 30.0), [])
      decoder.press(0)
      decoder.literal() != key
    })
  })

  expect failing.map(letter => Int(letter.char_list()[0]).hex(4)) == []
}
