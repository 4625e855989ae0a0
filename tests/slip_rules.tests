// What correcting and a margin mustn't do, with any input and with a beam that's too narrow.

import nearkeys { Decoder, Layout, Offset, Options, Point, Word }

type Letter = a | b | c | d
type Quarters = Int where 0 <= it <= 8
type KeyNumber = Int where 0 <= it <= 3
type Narrow = Int where 1 <= it <= 4
type WholeMargin = Int where 0 <= it <= 12
data Spot { x: Quarters, y: Quarters }
data DrawnWord { first: Letter, rest: [Letter?; 7], weight: u8 }
type Letterwise = tap(Spot) | press(KeyNumber)
type Gesture = one(Letterwise) | swipe([Spot; 2])

fn Spot.point(self) -> Point { Point { x: F64(@x) / 4.0, y: F64(@y) / 4.0 } }

fn DrawnWord.word(self) -> Word {
  text = @first.name + @rest.filter_map(letter => letter?.name).join("")
  Word { text, weight: F64(@weight).powi(3) + 1.0 }
}

fn decoder_for(drawn: [DrawnWord], options: Options) -> Decoder {
  Decoder(Layout.of_rows(["ab c", "d b"], 1.0, 1.0), drawn.map(it => it.word()), options)
}

fn make(edit decoder: Decoder, gesture: Gesture) {
  match gesture {
    :one(:tap(spot)) => decoder.tap(spot.point())
    :one(:press(key)) => decoder.press(key)
    :swipe(spots) => decoder.swipe(spots.map(spot => spot.point()))
  }
}

// Most words begin with taps and presses, since a swipe would end their corrections.
fn joined(opening: [Letterwise?], rest: [Gesture?]) -> List<Gesture> {
  opening.filter_map(it => it.map(input => Gesture.one(input))) + rest.filter_map(it => it)
}

test "correcting only adds, keeps to its limits and is undone exactly" (
  drawn: [DrawnWord; 20],
  opening: [Letterwise?; 6],
  rest: [Gesture?; 3],
  beam_width: Narrow,
  completes_words: Bool,
  has_habit: Bool,
  whole_margin: WholeMargin,
) {
  max_slips = each(1, 2)
  margin = each(none, some(F64(whole_margin)))
  var plain = decoder_for(drawn, Options { beam_width, completes_words, margin })
  var decoder = decoder_for(drawn, Options { beam_width, completes_words, max_slips, margin })
  if has_habit {
    plain.restore_offsets([Offset { x: 0.3, y: -0.2 }; 4])
    decoder.restore_offsets(plain.offsets)
  }

  gestures = joined(opening, rest)
  history = gestures.map(gesture => {
    before = decoder.suggestions(99)
    make(edit decoder, gesture)
    before
  })

  for gesture in gestures { make(edit plain, gesture) }
  for at, before in reverse history {
    offered = decoder.suggestions(99)
    expect decoder.literal() == plain.literal()
    expect offered.all(it => it.slips <= max_slips and 2 * it.slips <= at + 1)
    for wanted in plain.suggestions(99) {
      expect offered.any(it => it.word == wanted.word and it.score >= wanted.score)
    }

    // Each finished word takes a place in the beam for its number of slips.
    for slips in 0..=2 {
      expect offered.count(it => it.slips == slips and not it.is_completion) <= beam_width
    }

    plain.undo()
    decoder.undo()
    expect decoder.suggestions(99) == before
  }
}

test "a word with a swipe anywhere in it is offered and learned from as if slips were off" (
  drawn: [DrawnWord; 20],
  opening: [Letterwise?; 3],
  path: [Spot; 2],
  rest: [Gesture?; 3],
  beam_width: Narrow,
) {
  outcomes = [0, each(1, 2)].map(max_slips => {
    var decoder = decoder_for(drawn, Options { beam_width: beam_width.pow(3), max_slips })
    for gesture in joined(opening, [:swipe(path)]) + joined([], rest) {
      make(edit decoder, gesture)
    }

    lessons = drawn.map(it => {
      var taught = copy decoder
      (taught.confirm(it.word().text), taught.offsets)
    })

    (decoder.suggestions(99), lessons)
  })

  expect outcomes[0] == outcomes[1]
}

test "a margin only takes words away, and changes neither the literal reading nor learning" (
  drawn: [DrawnWord; 20],
  opening: [Letterwise?; 4],
  rest: [Gesture?; 3],
  options: Options,
  beam_width: Narrow,
  whole_margin: WholeMargin,
) {
  margin = each(F64(whole_margin), options.margin else 0.0)
  usual = Options { ..options, beam_width: beam_width.pow(3), margin: none }
  var plain = decoder_for(drawn, usual), decoder = decoder_for(drawn, Options { ..usual, margin })
  var has_swipe = false
  for gesture in joined(opening, rest) {
    make(edit plain, gesture)
    make(edit decoder, gesture)
    has_swipe = has_swipe or gesture is :swipe(_)
    expect decoder.literal() == plain.literal()
    for count in [1, 3, 99] {
      (all, left) = (plain.suggestions(count), decoder.suggestions(count))
      expect left == all.filter(it => left.has(it)) and left.first() == all.first()

      close = all.filter(it => ((all[0].score - it.score) * 1e3).round() <= (margin * 1e3).round())
      expect left.starts_with(close)
      if options.max_slips == 0 or has_swipe { expect left == close }
    }
  }

  for word in drawn {
    var taught = copy decoder, same = copy plain
    expect taught.confirm(word.word().text) == same.confirm(word.word().text)
    expect taught.offsets == same.offsets
  }
}

test "a swap scores the earlier tap as it was entered, though the offsets have since changed" {
  layout = Layout.of_rows(["a b c d e f"], 1.0, 1.0)
  var decoder = Decoder(layout, [Word { text: "af", weight: 1.0 }], Options { max_slips: 1 })
  decoder.tap(layout.keys[5].center)
  decoder.restore_offsets([Offset { x: 0.3 }; 6])
  decoder.press(0)
  expect decoder.suggestions(9).map(it => (it.score, it.slips)) == [(-7.0, 1)]
}
