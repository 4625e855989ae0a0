// What a narrow beam mustn't lose, next to one that drops nothing.

import nearkeys { Decoder, Layout, Options, Word }
import ./helpers/fixtures { offered, tap_out }
import ./helpers/generated { DrawnWord, Gesture, Spot, four_keys, make }

fn typed(words: [Word], gestures: [Gesture<3>], beam_width: Int) -> Decoder {
  var decoder = Decoder(four_keys(), words, Options { beam_width })
  for gesture in gestures { make(edit decoder, gesture) }
  decoder
}

const unbounded = 1 << 40

test "a beam with a place for each prefix loses nothing" (
  drawn: [DrawnWord<12>; 2],
  gestures: [Gesture<3>?; 5],
) {
  words = drawn.map(it => it.word())
  inputs = gestures.filter_map(it => it)
  letter_count = words.sum(word => word.text.size)
  expect typed(words, inputs, letter_count).suggestions(9)
    == typed(words, inputs, unbounded).suggestions(9)
}

test "a beam that can follow every word through a swipe offers the best one" (
  drawn: [DrawnWord<12>; 3],
  first_tap: Spot?,
  path: [Spot; 3],
) {
  words = drawn.map(it => it.word())
  var inputs: List<Gesture<3>> = [:swipe(path)]
  if first_tap is some(spot) { inputs.insert(0, :one(:tap(spot))) }
  expect typed(words, inputs, words.size).suggestions(1)
    == typed(words, inputs, unbounded).suggestions(1)
}

test "a word that's tapped perfectly on keys of its own is offered, however narrow the beam" (
  meant: DrawnWord<12>,
  others: List<DrawnWord<12>>,
) {
  rare = Word { ..meant.word(), weight: 1e-100 }
  words = others.map(it => it.word()) + [rare]
  layout = Layout.of_rows(["a b", "c d"], 1.0, 1.0)
  var decoder = Decoder(layout, words, Options { beam_width: each(1, 2, 3) })
  tap_out(edit decoder, rare.text)
  expect offered(decoder, words.size).has(rare.text)
}
