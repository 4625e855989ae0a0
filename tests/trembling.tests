// A finger that trembles inside a key still swipes its word.

import nearkeys { Decoder, Key, Layout, Options, Point }
import ./helpers/fixtures { centers, even, offered, qwerty, readme_decoder, scores }
import ./helpers/paths { circle, sideways, slowed, trembled }

// Two rows, with an apostrophe and one much larger key.
fn keyboard() -> Layout {
  large = Key { letters: "a", center: Point { x: 110.0, y: 30.0 }, width: 60.0, height: 60.0 }
  Layout(Layout.of_rows(["w e r t", "s d f '"], 20.0, 30.0).keys + [large])
}

// Several of these go back and forth between neighbors, as trembling does.
const words: List<Str> = ["we", "were", "wewewe", "we'd", "dew", "dedede", "far", "wafts", "f'f'f"]

type WordNumber = Int where 0 <= it <= 8
type Tenths = Int where -5 <= it <= 5
type Times = Int where 3 <= it <= 200

test "any trembling inside any of a word's keys leaves that word first" (
  number: WordNumber,
  only_at: u8,
  moves: [(Tenths, Tenths); 2],
  times: Times,
  is_slow: Bool,
) {
  (layout, word) = (keyboard(), words[number])
  at = Int(only_at) % word.size
  steady = centers(layout, word)
  key = layout.keys[layout.key_at(steady[at])]

  // Each move is matched by its opposite, and may reach the key's edge.
  tremor = moves.flat_map(((x, y)) => [1.0, -1.0].map(sign => {
    Point { x: sign * F64(x) * key.width / 10.0, y: sign * F64(y) * key.height / 10.0 }
  }))

  path = trembled(steady, at, tremor, times)
  var decoder = Decoder(layout, even(words.join(" ")), Options { beam_width: 4 })
  decoder.swipe(if is_slow { slowed(path, gap: 4.0) } else { path })
  expect offered(decoder, 1) == [word]
}

test "going back and forth between two keys isn't trembling" {
  word = each("rere", "rererere", "dededede", "sesesese")
  var decoder = Decoder(qwerty(), even("r e re de se {word}"))
  decoder.swipe(slowed(centers(qwerty(), word), gap: each(100.0, 0.5)))
  expect offered(decoder, 1) == [word]
}

test "trembling on a key that's only passed, or across the edge of two, changes nothing" {
  passed = Point { x: each(35.0, 40.0), y: 10.0 }
  path = centers(qwerty(), "w") + [passed] + centers(qwerty(), "po")
  var decoder = Decoder(qwerty(), even("wpo wrtrtpo wrerepo"))
  decoder.swipe(trembled(path, 1, each(sideways(3.0), circle(3.0)), each(5, 5000)))
  expect offered(decoder, 1) == ["wpo"]
  expect decoder.suggestions(1)[0].score > -0.1
}

// The whole swipe is a tremor across the edge between w and e.
fn trembling_between_w_and_e() -> Decoder {
  var decoder = readme_decoder(even("w e wewewe"))
  decoder.swipe([36.0, 44.0, 36.0, 44.0, 36.0, 44.0].map(x => Point { x, y: 15.0 }))
  decoder
}

test "trembling is scored as its average point, but stays in the literal reading" {
  decoder = trembling_between_w_and_e()
  expect scores(decoder) == [("e", -0.781), ("w", -0.781), ("wewewe", -4.686)]
  expect decoder.literal() == "wewewe"
}

test "a swipe that begins by trembling teaches where the finger came down" {
  var decoder = trembling_between_w_and_e()
  expect decoder.confirm("w") == 1
  for number, key in decoder.learned_keys() {
    drawn = decoder.layout.keys[number].center
    right = if key.letters == "w" { 0.36 } else { 0.09 }
    expect key.center.distance_to(Point { ..drawn, x: drawn.x + right }) < 1e-9
  }
}
