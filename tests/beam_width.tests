// What a narrow beam mustn't lose, next to one that drops nothing.

import nearkeys { Decoder, Layout, Options, Point, Word }
import ./helpers/fixtures { offered, tap_out }

type Letter = a | b | c | d
type Quarters = Int where 0 <= it <= 8
type KeyNumber = Int where 0 <= it <= 3
data Spot { x: Quarters, y: Quarters }
data DrawnWord { first: Letter, rest: [Letter?; 12], weight: u8 }
type Gesture = tap(Spot) | press(KeyNumber) | swipe([Spot; 3])

fn Spot.point(self) -> Point { Point { x: F64(@x) / 4.0, y: F64(@y) / 4.0 } }

fn DrawnWord.word(self) -> Word {
  text = @first.name + @rest.filter_map(letter => letter?.name).join("")
  Word { text, weight: F64(@weight) + 1.0 }
}

fn typed(words: [Word], gestures: [Gesture], beam_width: Int) -> Decoder {
  var decoder = Decoder(Layout.of_rows(["ab c", "d b"], 1.0, 1.0), words, Options { beam_width })
  for gesture in gestures {
    match gesture {
      :tap(spot) => decoder.tap(spot.point())
      :press(key) => decoder.press(key)
      :swipe(spots) => decoder.swipe(spots.map(spot => spot.point()))
    }
  }

  decoder
}

const unbounded = 1 << 40

test "a beam with a place for each prefix loses nothing" (
  drawn: [DrawnWord; 2],
  gestures: [Gesture?; 5],
) {
  words = drawn.map(it => it.word())
  inputs = gestures.filter_map(it => it)
  letter_count = words.sum(word => word.text.size)
  expect typed(words, inputs, letter_count).suggestions(9)
    == typed(words, inputs, unbounded).suggestions(9)
}

test "a beam that can follow every word through a swipe offers the best one" (
  drawn: [DrawnWord; 3],
  first_tap: Spot?,
  path: [Spot; 3],
) {
  words = drawn.map(it => it.word())
  var inputs: List<Gesture> = [:swipe(path)]
  if first_tap is some(spot) { inputs.insert(0, :tap(spot)) }
  expect typed(words, inputs, words.size).suggestions(1)
    == typed(words, inputs, unbounded).suggestions(1)
}

test "a word that's tapped perfectly on keys of its own is offered, however narrow the beam" (
  meant: DrawnWord,
  others: List<DrawnWord>,
) {
  rare = Word { ..meant.word(), weight: 1e-100 }
  words = others.map(it => it.word()) + [rare]
  layout = Layout.of_rows(["a b", "c d"], 1.0, 1.0)
  var decoder = Decoder(layout, words, Options { beam_width: each(1, 2, 3) })
  tap_out(edit decoder, rare.text)
  expect offered(decoder, words.size).has(rare.text)
}
