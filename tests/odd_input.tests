// Gives the decoder any floats and any text, and checks its rules after each call.

import nearkeys { Decoder, Key, Layout, Offset, Options, Point, Word }
import ./helpers/fixtures { even, qwerty }
import ./helpers/generated { Narrow }

type Action = tap(Point) | press(i8) | swipe(List<Point>) | undo | confirm(Text) | confirm_literal

fn expect_rules(decoder: Decoder, words: [Word]) {
  suggestions = decoder.suggestions(99)
  expect suggestions.is_sorted_by(it => -it.score)
  for suggestion in suggestions {
    expect words.any(word => word.text == suggestion.word)
    expect suggestions.count(other => other.word == suggestion.word) == 1
    expect suggestion.score.is_finite() and suggestion.score <= 0.0
  }

  for number, learned in decoder.learned_keys() {
    expect learned.center.is_finite() and decoder.layout.keys[number].contains(learned.center)
  }
}

fn exercise(layout: Layout, given: [Word], beam_width: Narrow, actions: [Action]) {
  words = nearkeys.typable_words(layout, given)
  options = Options { beam_width, max_slips: each(0, 2), margin: each(none, some(3.0)) }
  var decoder = Decoder(layout, words, options) catch :bad_weight(_) { return }
  for action in actions {
    before = copy decoder
    {
      match action {
        :tap(point) => decoder.tap(point)
        :press(key) => decoder.press(key)
        :swipe(path) => decoder.swipe(path)
        :undo => _ = decoder.undo()
        :confirm(word) => _ = decoder.confirm(word)
        :confirm_literal => _ = decoder.confirm(decoder.literal())
      }
    } catch _ {
      expect decoder.literal() == before.literal()
      continue
    }

    expect_rules(decoder, words)
    if action is :tap(_) | :press(_) | :swipe(_) {
      expect decoder.literal().starts_with(before.literal())
        and decoder.literal() != before.literal()
      var undone = copy decoder
      undone.undo()
      expect undone.suggestions(99) == before.suggestions(99)
    }
  }
}

test "the rules hold on an ordinary layout" (
  words: List<Word>,
  width: Narrow,
  actions: List<Action>,
) {
  exercise(qwerty(), even("a as we q qq") + words, width, actions)
}

test "the rules hold on any layout" (keys: List<Key>, width: Narrow, actions: List<Action>) {
  layout = Layout(keys.filter(key => key.has_area() and key.letters != "")) catch :no_keys {
    return
  }

  words = keys.flat_map(key => [
    key.letters,
    key.first_letter(),
    key.first_letter() + keys[0].first_letter(),
  ])
  exercise(layout, words.map(text => Word { text, weight: 1.0 }), width, actions)
}

test "the rules hold at the ends of the floats" {
  place = each(0.0, 5e-324, -1e300, F64.max_value())
  size = each(5e-324, 1.0, 1e300, F64.max_value())
  far = Point { x: each(0.0, 1e300, F64.max_value(), -F64.max_value()), y: place }
  first = Key { letters: "a", center: Point { x: place, y: place }, width: size, height: size }
  second = Key { ..first, letters: "b", center: Point { x: -place, y: 1.0 } }
  layout = Layout([first, second]) catch :no_area(_) {
    expect not (place.abs() + size / 2.0).is_finite()
    return
  }

  words = even("a b ab ba")
  exercise(layout, words, 4, [
    :tap(far),
    :confirm("a"),
    :swipe([far, second.center]),
    :confirm_literal,
  ])

  var decoder = Decoder(layout, words)
  decoder.restore_offsets([Offset { x: 0.35, y: -0.35 }; 2])
  expect_rules(decoder, words)
}
