import json
import nearkeys { Decoder, Layout, Offset, Point, WrongKeyCount }
import ./helpers/fixtures { centers, even, key_of, offered, press_out, qwerty, tap_out }

fn practice(edit decoder: Decoder, word: Str, right: F64, down: F64) {
  for _ in 0..100 {
    tap_out(edit decoder, word, right, down)
    decoder.confirm(word)
  }
}

fn offset_of(decoder: Decoder, letter: Char) -> Offset {
  decoder.offsets[key_of(decoder.layout, letter)]
}

fn has_learned(decoder: Decoder) -> Bool { decoder.offsets.any(offset => offset != Offset {}) }

test "a habit is learned, and keys that weren't used follow it" {
  var decoder = Decoder(qwerty(), even("the"))
  practice(edit decoder, "thequickbrownfox", 2.0, -6.0)
  used = offset_of(decoder, 't')
  expect (used.x - 0.2).abs() < 0.01 and (used.y + 0.3).abs() < 0.01
  unused = offset_of(decoder, 'z')
  expect 0.1 < unused.x < 0.2 and -0.3 < unused.y < -0.15
}

test "each key can have a habit of its own, and a habit can change" {
  var decoder = Decoder(qwerty(), even("a"))
  practice(edit decoder, "al", 3.0, 0.0)
  for _ in 0..150 {
    tap_out(edit decoder, "a", right: -2.0)
    tap_out(edit decoder, "l", right: 2.0)
    expect decoder.confirm("al") == 2
  }

  expect (offset_of(decoder, 'a').x + 0.2).abs() < 0.01
  expect (offset_of(decoder, 'l').x - 0.2).abs() < 0.01
}

test "learning changes the suggestions, but not the literal reading" {
  var decoder = Decoder(qwerty(), even("sit dot"))
  tap_out(edit decoder, "sit", right: 7.0)
  expect offered(decoder, 1) == ["dot"] and decoder.literal() == "doy"
  decoder.clear()

  practice(edit decoder, "thequickbrownfoxes", 7.0, 0.0)
  tap_out(edit decoder, "sit", right: 7.0)
  expect offered(decoder, 1) == ["sit"] and decoder.literal() == "doy"
}

test "always missing a key leaves its center inside it, even if it's drawn round" {
  var decoder = Decoder(qwerty(), even("g"))
  practice(edit decoder, "g", each(-7.0, 7.0), each(-14.0, 14.0))
  center = decoder.learned_keys()[key_of(decoder.layout, 'g')].center
  expect 0.9 < ((center.x - 50.0) / 5.0).hypot((center.y - 30.0) / 10.0) < 1.0

  // The other keys stopped moving when this one did.
  expect offset_of(decoder, 'h').x.abs() < 0.1
}

test "a completion teaches only the letters that were tapped" {
  var decoder = Decoder(qwerty(), even("Don't"))
  tap_out(edit decoder, "do", right: 1.0)
  expect decoder.confirm("Don't") == 2
  expect has_learned(decoder) and decoder.literal() == "" and decoder.undo() is none
}

test "one tap teaches, however long its completion is" {
  var decoder = Decoder(qwerty(), even("keyboards"))
  tap_out(edit decoder, "k", right: 1.0)
  expect decoder.confirm("keyboards") == 1
}

test "a center stops at 0.35 of its key, and the others follow by a quarter" {
  var decoder = Decoder(qwerty(), even("g"))
  practice(edit decoder, "g", 6.0, -12.0)
  expect offset_of(decoder, 'g') == Offset { x: 0.35, y: -0.35 }
  other = offset_of(decoder, 'q')
  expect (other.x - 0.0875).hypot(other.y + 0.0875) < 1e-12
}

test "a key that's held at its limit doesn't drag unused keys after it, however long I type" {
  var decoder = Decoder(qwerty(), even("gaa"))
  for _ in 0..2000 {
    tap_out(edit decoder, "g", right: 6.0)
    tap_out(edit decoder, "a", right: 3.0)
    tap_out(edit decoder, "a", right: -3.0)
    decoder.confirm("gaa")
  }

  expect (offset_of(decoder, 'g').x - 0.35).abs() < 0.01
  expect 0.0 < offset_of(decoder, 'q').x < 0.1
}

type Used = a | g | l
type Tenths = Int where -7 <= it <= 7

test "where an unused key is depends on where the used ones are, and not on how they got there" (
  runs: List<(Used, Tenths, Tenths)>,
) {
  var decoder = Decoder(qwerty(), [])
  for (letter, across, down) in runs {
    word = letter.name.repeat(20)
    tap_out(edit decoder, word, F64(across), F64(down) * 2.0)
    decoder.confirm(word)

    // If one of the three moves by 1, their total moves by 1.5, and an unused key by 0.25.
    (a, g, l) = (offset_of(decoder, 'a'), offset_of(decoder, 'g'), offset_of(decoder, 'l'))
    unused = offset_of(decoder, 'q')
    expect (unused.x - (a.x + g.x + l.x) / 6.0).abs() < 1e-9
    expect (unused.y - (a.y + g.y + l.y) / 6.0).abs() < 1e-9
  }
}

test "nothing is learned from a word that doesn't fit the taps" {
  var decoder = Decoder(qwerty(), even("was"))
  tap_out(edit decoder, "was", right: 1.0)
  expect decoder.confirm(each("", "wa", "pop", "да")) == 0
  expect not has_learned(decoder) and decoder.literal() == ""
}

test "a touch teaches if it's up to one key from its target, in any direction" {
  (right, down, teaches) = each(
    (10.0, 0.0, true),
    (10.1, 0.0, false),
    (0.0, 20.0, true),
    (0.0, 20.1, false),
    (7.0, 14.0, true),
    (7.1, 14.2, false),
  )
  sign = each(1.0, -1.0)
  var decoder = Decoder(qwerty(), even("g"))
  tap_out(edit decoder, "g", right * sign, down * sign)
  expect decoder.confirm("g") == Int(teaches)
  expect has_learned(decoder) == teaches
}

test "a stray touch is measured from the learned center" {
  (right, learned) = each((12.0, 1), (-8.0, 0))
  var decoder = Decoder(qwerty(), even("g"))
  decoder.restore_offsets([Offset { x: 0.3 }; 26])
  tap_out(edit decoder, "g", right)
  expect decoder.confirm("g") == learned
}

test "input before a swipe teaches, and input after it doesn't" {
  var decoder = Decoder(qwerty(), even("seeds"))
  tap_out(edit decoder, "s", right: 2.0)
  decoder.swipe(centers(qwerty(), "e"))
  var stopped = copy decoder

  // This is near both e and d, so it would teach whichever letter it was matched with.
  between = Point { x: 28.0, y: 20.0 }
  if each(true, false) { decoder.tap(between) } else { decoder.swipe([between]) }
  expect decoder.confirm("seeds") == 2
  expect stopped.confirm("seeds") == 2
  expect has_learned(decoder) and decoder.offsets == stopped.offsets
}

test "a tap after a press teaches its own letter" {
  var decoder = Decoder(qwerty(), even("am"))
  press_out(edit decoder, "a")
  tap_out(edit decoder, "m", right: 2.0)
  expect decoder.confirm("am") == 1
  expect offset_of(decoder, 'm').x > offset_of(decoder, 'a').x
}

test "nothing is learned from presses, or from taps that were undone or cleared" {
  var decoder = Decoder(qwerty(), even("a"))
  tap_out(edit decoder, "a", right: 1.0)
  decoder.clear()
  tap_out(edit decoder, "a", right: 1.0)
  decoder.undo()
  press_out(edit decoder, "a")
  expect decoder.confirm("a") == 0
  expect not has_learned(decoder)
}

test "confirming the literal reading doesn't add it to the vocabulary" {
  var decoder = Decoder(qwerty(), even("cat"))
  practice(edit decoder, "xat", 0.0, 0.0)
  tap_out(edit decoder, "xat")
  expect offered(decoder, 9) == ["cat"]
}

test "a key that reads as two characters doesn't throw later taps onto the wrong keys" {
  var decoder = Decoder(Layout.of_rows(["कि म न"], 1.0, 1.0), [])
  tap_out(edit decoder, "कमन")
  expect decoder.literal() == "किमन"
  expect decoder.confirm("किमन") == 3
  expect not has_learned(decoder)
}

// Some of these read as several characters, and some compose or change places with a neighbor.
const odd_rows: List<Str> = ["कि क्ष abc", "n \u{303} ñ", "\u{323} N ẹ\u{301}"]

type OddKey = Int where 0 <= it <= 8

test "confirming what I tapped teaches the same, whatever is written on the keys" (
  keys: List<OddKey>,
) {
  outcomes = [odd_rows, ["a b c", "d e f", "g h i"]].map(rows => {
    var decoder = Decoder(Layout.of_rows(rows, 1.0, 1.0), [])
    for key in keys {
      center = decoder.layout.keys[key].center
      decoder.tap(Point { x: center.x + 0.1, y: center.y - 0.1 })
    }

    expect decoder.confirm(decoder.literal()) == keys.size
    decoder.offsets
  })

  expect outcomes[0] == outcomes[1]
}

test "of a letter's two keys, the one that was tapped learns most" {
  var decoder = Decoder(Layout.of_rows(["a b c a"], 1.0, 1.0), even("a"))
  decoder.tap(Point { x: 3.9, y: 0.5 })
  expect decoder.confirm("a") == 1
  expect decoder.offsets[3].x > decoder.offsets[0].x
}

test "of a letter's two keys, the one with the nearer learned center was meant" {
  var decoder = Decoder(Layout.of_rows(["a a"], 1.0, 1.0), even("a"))
  decoder.restore_offsets([Offset { x: 0.3 }; 2])
  decoder.tap(Point { x: 1.1, y: 0.5 })
  expect decoder.confirm("a") == 1
  expect decoder.offsets[0].x > decoder.offsets[1].x > 0.3
}

test "restoring offsets in the middle of a word leaves its suggestions alone" {
  var decoder = Decoder(qwerty(), even("sit dot"))
  tap_out(edit decoder, "si", right: 4.0)
  before = decoder.suggestions(9)
  decoder.restore_offsets([Offset { x: 0.3 }; 26])
  expect before.size == 2 and decoder.suggestions(9) == before

  tap_out(edit decoder, "t")
  decoder.undo()
  expect decoder.suggestions(9) == before
}

test "offsets can be saved as JSON, and restored on a keyboard of another size" {
  var small = Decoder(Layout.of_rows(["a b"], 1.0, 1.0), even("ab"))
  practice(edit small, "ab", 0.25, 0.0)
  saved = json.encode(small.offsets)

  var large = Decoder(Layout.of_rows(["a b"], 100.0, 100.0), even("ab"))
  large.restore_offsets(json.decode<List<Offset>>(saved))
  expect large.offsets == small.offsets
  expect (large.learned_keys()[0].center.x - 75.0).abs() < 0.1
}

test "offsets that are out of range or for another layout are refused" {
  expect json.try_decode<List<Offset>>(`[{"x":0.6,"y":0}]`) is none
  var decoder = Decoder(qwerty(), even("a"))
  expect decoder.restore_offsets([Offset {}]) fails WrongKeyCount { offsets: 1, keys: 26 }
}

test "a copy of a decoder learns by itself" {
  original = Decoder(qwerty(), even("a"))
  var other = copy original
  practice(edit other, "a", 1.0, 0.0)
  expect has_learned(other) and not has_learned(original)
}
