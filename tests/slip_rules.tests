// What correcting and a margin mustn't do, with any input and with a beam that's too narrow.

import nearkeys { Decoder, Layout, Offset, Options, Word }
import ./helpers/generated { DrawnWord, Gesture, Letterwise, Narrow, Spot, four_keys, make }

type WholeMargin = Int where 0 <= it <= 12

// Its weights are far enough apart for a heavy word to make up for a slip.
fn uneven_decoder(drawn: [DrawnWord<7>], options: Options) -> Decoder {
  Decoder(four_keys(), drawn.map(it => it.word(power: 3)), options)
}

// Most words begin with taps and presses, since a swipe would end their corrections.
fn joined(opening: [Letterwise?], rest: [Gesture<2>?]) -> List<Gesture<2>> {
  opening.filter_map(it => it.map(input => Gesture<2>.one(input))) + rest.filter_map(it => it)
}

test "correcting only adds, keeps to its limits and is undone exactly" (
  drawn: [DrawnWord<7>; 20],
  opening: [Letterwise?; 6],
  rest: [Gesture<2>?; 3],
  beam_width: Narrow,
  completes_words: Bool,
  has_habit: Bool,
  whole_margin: WholeMargin,
) {
  max_slips = each(1, 2)
  margin = each(none, some(F64(whole_margin)))
  var plain = uneven_decoder(drawn, Options { beam_width, completes_words, margin })
  var decoder = uneven_decoder(drawn, Options { beam_width, completes_words, max_slips, margin })
  if has_habit {
    plain.restore_offsets([Offset { x: 0.3, y: -0.2 }; 4])
    decoder.restore_offsets(plain.offsets)
  }

  gestures = joined(opening, rest)
  history = gestures.map(gesture => {
    before = decoder.suggestions(99)
    make(edit decoder, gesture)
    before
  })

  for gesture in gestures { make(edit plain, gesture) }
  for at, before in reverse history {
    offered = decoder.suggestions(99)
    expect decoder.literal() == plain.literal()
    expect offered.all(it => it.slips <= max_slips and 2 * it.slips <= at + 1)
    for wanted in plain.suggestions(99) {
      expect offered.any(it => it.word == wanted.word and it.score >= wanted.score)
    }

    // Each finished word takes a place in the beam for its number of slips.
    for slips in 0..=2 {
      expect offered.count(it => it.slips == slips and not it.is_completion) <= beam_width
    }

    plain.undo()
    decoder.undo()
    expect decoder.suggestions(99) == before
  }
}

test "a word with a swipe anywhere in it is offered and learned from as if slips were off" (
  drawn: [DrawnWord<7>; 20],
  opening: [Letterwise?; 3],
  path: [Spot; 2],
  rest: [Gesture<2>?; 3],
  beam_width: Narrow,
) {
  outcomes = [0, each(1, 2)].map(max_slips => {
    var decoder = uneven_decoder(drawn, Options { beam_width: beam_width.pow(3), max_slips })
    for gesture in joined(opening, [:swipe(path)]) + joined([], rest) {
      make(edit decoder, gesture)
    }

    lessons = drawn.map(it => {
      var taught = copy decoder
      (taught.confirm(it.word().text), taught.offsets)
    })

    (decoder.suggestions(99), lessons)
  })

  expect outcomes[0] == outcomes[1]
}

test "a margin only takes words away, and changes neither the literal reading nor learning" (
  drawn: [DrawnWord<7>; 20],
  opening: [Letterwise?; 4],
  rest: [Gesture<2>?; 3],
  options: Options,
  beam_width: Narrow,
  whole_margin: WholeMargin,
) {
  margin = each(F64(whole_margin), options.margin else 0.0)
  usual = Options { ..options, beam_width: beam_width.pow(3), margin: none }
  var plain = uneven_decoder(drawn, usual)
  var decoder = uneven_decoder(drawn, Options { ..usual, margin })
  var has_swipe = false
  for gesture in joined(opening, rest) {
    make(edit plain, gesture)
    make(edit decoder, gesture)
    has_swipe = has_swipe or gesture is :swipe(_)
    expect decoder.literal() == plain.literal()
    for count in [1, 3, 99] {
      (all, left) = (plain.suggestions(count), decoder.suggestions(count))
      expect left == all.filter(it => left.has(it)) and left.first() == all.first()

      close = all.filter(it => ((all[0].score - it.score) * 1e3).round() <= (margin * 1e3).round())
      expect left.starts_with(close)
      if options.max_slips == 0 or has_swipe { expect left == close }
    }
  }

  for word in drawn {
    var taught = copy decoder, same = copy plain
    expect taught.confirm(word.word().text) == same.confirm(word.word().text)
    expect taught.offsets == same.offsets
  }
}

test "a swap scores the earlier tap as it was entered, though the offsets have since changed" {
  layout = Layout.of_rows(["a b c d e f"], 1.0, 1.0)
  var decoder = Decoder(layout, [Word { text: "af", weight: 1.0 }], Options { max_slips: 1 })
  decoder.tap(layout.keys[5].center)
  decoder.restore_offsets([Offset { x: 0.3 }; 6])
  decoder.press(0)
  expect decoder.suggestions(9).map(it => (it.score, it.slips)) == [(-7.0, 1)]
}
