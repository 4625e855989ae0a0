// What correcting mustn't do, with any input and with a beam that's too narrow.

import nearkeys { Decoder, Layout, Offset, Options, Word }
import ./helpers/generated {
  DrawnWord, Gesture, Letterwise, Narrow, Spot, WholeMargin, joined, make, uneven_decoder,
}

test "correcting only adds, keeps to its limits and is undone exactly" (
  drawn: [DrawnWord<7>; 20],
  opening: [Letterwise?; 6],
  rest: [Gesture<2>?; 3],
  beam_width: Narrow,
  completes_words: Bool,
  has_habit: Bool,
  whole_margin: WholeMargin,
) {
  max_slips = each(1, 2)
  margin = each(none, some(F64(whole_margin)))
  var uncorrected = uneven_decoder(drawn, Options { beam_width, completes_words, margin })
  var decoder = uneven_decoder(drawn, Options { beam_width, completes_words, max_slips, margin })
  if has_habit {
    uncorrected.restore_offsets([Offset { x: 0.3, y: -0.2 }; 4])
    decoder.restore_offsets(uncorrected.offsets)
  }

  gestures = joined(opening, rest)
  history = gestures.map(gesture => {
    before = decoder.suggestions(99)
    make(edit decoder, gesture)
    before
  })

  for gesture in gestures { make(edit uncorrected, gesture) }
  for at, before in reverse history {
    offered = decoder.suggestions(99)
    expect decoder.literal() == uncorrected.literal()
    expect offered.all(it => it.slips <= max_slips and 2 * it.slips <= at + 1)
    for wanted in uncorrected.suggestions(99) {
      expect offered.any(it => it.word == wanted.word and it.score >= wanted.score)
    }

    // Each finished word takes a place in the beam for its number of slips.
    for slips in 0..=2 {
      expect offered.count(it => it.slips == slips and not it.is_completion) <= beam_width
    }

    uncorrected.undo()
    decoder.undo()
    expect decoder.suggestions(99) == before
  }
}

test "a word with a swipe anywhere in it is offered and learned from as if slips were off" (
  drawn: [DrawnWord<7>; 20],
  opening: [Letterwise?; 3],
  path: [Spot; 2],
  rest: [Gesture<2>?; 3],
  beam_width: Narrow,
) {
  outcomes = [0, each(1, 2)].map(max_slips => {
    var decoder = uneven_decoder(drawn, Options { beam_width: beam_width.pow(3), max_slips })
    for gesture in joined(opening, [:swipe(path)]) + joined([], rest) {
      make(edit decoder, gesture)
    }

    lessons = drawn.map(it => {
      var taught = copy decoder
      (taught.confirm(it.word().text), taught.offsets)
    })

    (decoder.suggestions(99), lessons)
  })

  expect outcomes[0] == outcomes[1]
}

test "a swap scores the earlier tap as it was entered, though the offsets have since changed" {
  layout = Layout.of_rows(["a b c d e f"], 1.0, 1.0)
  var decoder = Decoder(layout, [Word { text: "af", weight: 1.0 }], Options { max_slips: 1 })
  decoder.tap(layout.keys[5].center)
  decoder.restore_offsets([Offset { x: 0.3 }; 6])
  decoder.press(0)
  expect decoder.suggestions(9).map(it => (it.score, it.slips)) == [(-7.0, 1)]
}
