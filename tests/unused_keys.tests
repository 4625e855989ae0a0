// Keys for digits and punctuation mustn't change a swipe that doesn't need them.

import nearkeys { Decoder, Key, Layout, Offset, Options, Point, Suggestion }
import ./helpers/fixtures { centers, even, readme_keyboard }
import ./helpers/paths { sideways, trembled }
import ./helpers/symbol_keys { with_symbols }

test "a row of small or large symbol keys leaves a swipe's scores alone" {
  letters = readme_keyboard()
  (width, height) = each((7.0, 10.0), (40.0, 60.0))
  offers = [letters, with_symbols(letters, width, height)].map(layout => {
    var decoder = Decoder(layout, even("cat car cap"))
    decoder.swipe(centers(layout, "cat"))
    decoder.suggestions(9)
  })

  expect offers[1] == offers[0]
  expect offers[1][1].word == "car" and offers[1][1].score == -3.759
}

type Place = Int where -10 <= it <= 70
type Side = Int where 1 <= it <= 80
type Shift = Int where -7 <= it <= 7
type Label = Int where 0 <= it <= 7

data Position { x: Place, y: Place }
data Shape { center: Position, width: Side, height: Side }

fn Position.point(self) -> Point { Point { x: F64(@x), y: F64(@y) } }

fn Shape.key(self, letters: Str) -> Key {
  Key { letters, center: @center.point(), width: F64(@width), height: F64(@height) }
}

// Unicode counts ʼ as a letter, and the last two have marks.
const unused: List<Str> = ["1", "٣", ".,?", "$", "'", "ʼ", "1\u{fe0f}\u{20e3}", "=\u{338}"]

type Extras = List<(Label, Shape)> where it.size <= 12
type Path = List<Position> where it.size <= 12

test "unused keys never change what a swipe offers, wherever they are and whatever their size" (
  shapes: [Shape; 4],
  offsets: [(Shift, Shift); 4],
  before: Extras,
  after: Extras,
  start: Position,
  path: Path,
) {
  labels: List<Str> = ["a", "2bc", "d", "\u{301}"]
  letters = List.filled_by(4, at => shapes[at].key(labels[at]))
  learned = List.filled_by(4, at => {
    Offset { x: F64(offsets[at].0) / 20.0, y: F64(offsets[at].1) / 20.0 }
  })

  words = even("a ab ad bad cab dab dada cád abba")
  options = Options { beam_width: each(2, 256) }
  var plain = Decoder(Layout(letters), words, options)
  plain.restore_offsets(learned)

  (first, last) = (keys_of(before), keys_of(after))
  var crowded = Decoder(Layout(first + letters + last), words, options)
  crowded.restore_offsets(first.map(_ => Offset {}) + learned + last.map(_ => Offset {}))

  points = ([start] + path).map(it => it.point())
  plain.swipe(points)
  crowded.swipe(points)
  expect crowded.suggestions(9) == plain.suggestions(9)
}

fn keys_of(extras: Extras) -> List<Key> { extras.map(((label, shape)) => shape.key(unused[label])) }

fn below_large_digit() -> Layout {
  digit = Key { letters: "1", center: Point { x: 50.0, y: -30.0 }, width: 60.0, height: 60.0 }
  Layout(readme_keyboard().keys + [digit])
}

// Swipes from w to the large digit and on to e, and shakes by a letter's width on the digit.
fn swipe_by_digit(layout: Layout, words: Str, shakes: Int) -> List<Suggestion> {
  var decoder = Decoder(layout, even(words))
  decoder.swipe(trembled(centers(below_large_digit(), "w1e"), only_at: 1, sideways(20.0), shakes))
  decoder.suggestions(9)
}

test "wide trembling inside a digit that no word uses is scored as if that key weren't there" {
  offers = swipe_by_digit(below_large_digit(), "we wet", shakes: 12)
  expect offers.size == 2 and offers == swipe_by_digit(readme_keyboard(), "we wet", shakes: 12)
}

test "once a word uses that digit, the same trembling is taken out" {
  offers = swipe_by_digit(below_large_digit(), "we wet w1e", shakes: 12)
  expect offers[0].word == "w1e" and offers[0].score == 0.0
  expect offers == swipe_by_digit(below_large_digit(), "we wet w1e", shakes: 0)
}
