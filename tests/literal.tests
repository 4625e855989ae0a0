// The literal reading follows the keys as they're drawn and marked.

import nearkeys { Decoder, Layout, Offset, Point }
import /bench/trials { qwerty_rows }
import ./helpers/fixtures { even }

fn at(x: F64) -> Point { Point { x, y: 0.5 } }

test "a key reads as its first letter, exactly as that's written" {
  (label, reading) = each(
    ("A", "A"),
    ("aA", "a"),
    ("Дд", "Д"),
    ("éa", "é"),
    ("e\u{301}a", "e\u{301}"),
    ("किक", "कि"),
    ("’,", "’"),
  )
  var decoder = Decoder(Layout.of_rows([label], 1.0, 1.0), [])
  decoder.tap(at(0.5))
  decoder.press(0)
  decoder.swipe([at(0.1), at(0.9)])
  expect decoder.literal() == reading.repeat(3)
}

test "taps and swipes read the keys as drawn, whatever has been learned" {
  var decoder = Decoder(Layout.of_rows(["a b c d"], 1.0, 1.0), even("ad"))
  decoder.restore_offsets([Offset { x: each(-0.35, 0.0, 0.35) }; 4])

  // Each of these is near enough to an edge for a neighbor's learned key to cover it.
  (left, right) = (at(1.1), at(2.9))
  decoder.swipe([left, right, left])
  expect decoder.literal() == "bcb" and decoder.literal_keys() == [1, 2, 1]
  decoder.tap(left)
  decoder.tap(right)
  expect decoder.literal() == "bcbbc"
}

test "a swipe along the line between two rows reads as the upper one" {
  rows = [qwerty_rows[0], "{qwerty_rows[1]} ñ"]
  var decoder = Decoder(Layout.of_rows(rows, 20.0, 30.0), [])
  decoder.swipe([Point { x: 10.0, y: 30.0 }, Point { x: 190.0, y: 30.0 }])
  expect decoder.literal() == "qwertyuiop"
}

type Pixel = Int where 0 <= it <= 90
type Line = Int where 0 <= it <= 6

test "a level or upright swipe reads as taps along it would" (
  start: Pixel,
  end: Pixel,
  line: Line,
  is_level: Bool,
) {
  // Each line runs through the keys' centers or along their edges.
  points = List.filled_by((end - start).abs() + 1, moved => {
    (along, across) = (F64(start + moved * (end - start).sign()), F64(line * 15))
    if is_level { Point { x: along, y: across } } else { Point { x: across, y: along } }
  })

  var swiped = Decoder(Layout.of_rows(["a b c", "d e f", "g h i"], 30.0, 30.0), [])
  var tapped = copy swiped
  swiped.swipe([points[0], points[points.size - 1]])
  for point in points { tapped.tap(point) }
  var keys = tapped.literal_keys()
  keys.dedup()
  expect swiped.literal_keys() == keys
}

test "a shared key of vowel signs or of Korean letters reads as just the first" {
  (row, reading) =
    each(("कखग ािी", "का"), ("\u{1100}\u{110f} \u{1161}\u{1163}", "\u{1100}\u{1161}"))
  var decoder = Decoder(Layout.of_rows([row], 1.0, 1.0), [])
  decoder.press(0)
  decoder.press(1)
  expect decoder.literal() == reading
}

test "sharing a key with another letter of its kind doesn't change how a letter reads" {
  (low, high) = each(
    (0x61, 0x7a),      // Latin letters
    (0x300, 0x307),    // Accents
    (0x5b0, 0x5b9),    // Hebrew vowels
    (0x64b, 0x652),    // Arabic vowels
    (0x915, 0x928),    // Hindi consonants
    (0x93e, 0x94d),    // Hindi vowel signs
    (0xe34, 0xe39),    // Thai vowels
    (0x1100, 0x1112),  // Korean first consonants
    (0x1161, 0x1175),  // Korean vowels
    (0x11a8, 0x11c2),  // Korean last consonants
  )

  letters = List.filled_by(high - low + 1, step => Char.of(u32(low + step))).filter_map(it => it)
  for first in letters {
    for second in letters {
      var decoder = Decoder(Layout.of_rows(["{first}{second}"], 1.0, 1.0), [])
      decoder.press(0)
      expect decoder.literal() == "{first}"
    }
  }
}
