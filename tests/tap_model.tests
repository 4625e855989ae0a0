// Compares taps and presses with a model that scores every word, with no tree and no beam.

import nearkeys { Decoder, Layout, Options, Point, Suggestion }
import ./helpers/generated { DrawnWord }

// Three keys of 10 by 20 in a row. They share letters, and b is on two of them.
const labels: List<Text> = ["ab", "c", "db"]

type KeyNumber = Int where 0 <= it <= 2
type Coordinate = Int where -10 <= it <= 40
type Action = tap(Coordinate, Coordinate) | press(KeyNumber) | undo | clear

// Returns none if the action can't have meant the letter.
fn letter_cost(action: Action, letter: Char) -> F64? {
  keys = [0, 1, 2].filter(key => labels[key].contains("{letter}"))
  match action {
    :press(key) => if keys.has(key) { 0.0 } else { none }
    :tap(x, y) => keys
      .map(key => {
        deviations = (F64(x - 5 - 10 * key) / 4.0).hypot(F64(y - 10) / 8.0)
        min(500.0 * deviations * deviations, 10_000.0)
      })
      .min()
    :undo | :clear => panic("only inputs are kept")
  }
}

fn expected(weights: Map<Text, F64>, inputs: [Action], completes: Bool) -> List<Suggestion> {
  heaviest = weights.values().max() else return []
  if inputs.is_empty() { return [] }

  weights.filter_map((word, weight) => {
    is_completion = word.size > inputs.size
    if word.size < inputs.size or (is_completion and not completes) { return none }
    var cost = 1000.0 * (heaviest / weight).ln() + if is_completion { 4000.0 } else { 0.0 }
    for at, input in inputs { cost += try letter_cost(input, Char(word[at])) }
    some(Suggestion { word, score: -cost / 1000.0, is_completion })
  })
}

fn literal_of(input: Action) -> Text {
  match input {
    :tap(x, _) => if x <= 10 { "a" } else if x <= 20 { "c" } else { "d" }
    :press(key) => labels[key][..1]
    :undo | :clear => panic("only inputs are kept")
  }
}

test "taps, presses and undos agree with the model" (
  drawn: List<DrawnWord<3>>,
  actions: List<Action>,
  completes_words: Bool,
) {
  words = drawn.map(it => it.word())
  var weights = Map<Text, F64>()
  for word in words { weights.get_or_insert(word.text, 0.0) += word.weight }

  // There are at most 4^4 prefixes of one length, so this beam drops nothing.
  options = Options { beam_width: 256, completes_words }
  var decoder = Decoder(Layout.of_rows([labels.join(" ")], 10.0, 20.0), words, options)
  var inputs = List<Action>()
  for action in actions {
    match action {
      :tap(x, y) => {
        decoder.tap(Point { x: F64(x), y: F64(y) })
        inputs.push(action)
      }
      :press(key) => {
        decoder.press(key)
        inputs.push(action)
      }
      :undo => expect (decoder.undo() is none) == (inputs.pop() is none)
      :clear => {
        decoder.clear()
        inputs.clear()
      }
    }

    expect decoder.literal() == inputs.map(literal_of).join("")

    actual = decoder.suggestions(1000)
    expect actual.is_sorted_by(it => (-it.score, -weights[it.word], it.word[..]))
    expect decoder.suggestions(2) == actual.first_items(2)

    model = expected(weights, inputs, completes_words).sorted_by(it => it.word[..])
    expect actual.size == model.size
    for at, found in actual.sorted_by(it => it.word[..]) {
      expect found.word == model[at].word and found.is_completion == model[at].is_completion

      // The decoder rounds each of at most five terms to a thousandth.
      expect (found.score - model[at].score).abs() < 0.00251
    }
  }
}
