// Compares corrections with a model that tries every reading of every word, with no tree and no
// beam. margin_rules.tests uses the same model.

import nearkeys { Decoder, Layout, Options, Point, Slips, Suggestion, Word }
import ./helpers/generated { Letters }

// Three keys of 10 by 20 in a row. They share letters, and b is on two of them.
const labels: List<Text> = ["ab", "c", "db"]

type KeyNumber = Int where 0 <= it <= 2

// A tap is some number of fifths of a key from the first center. Its costs are then whole
// thousandths, so the model's scores and ties are exact.
type Fifths = Int where -3 <= it <= 13
pub type Input = tap(Fifths) | press(KeyNumber)
type Action = enter(Input) | undo
pub data HeavyOrLight { letters: Letters<7>, is_heavy: Bool }

// A word that isn't heavy costs just what a slip does, which makes for many ties.
const light_cost = 7000

// The fields are in the order in which they choose the best reading.
data Reading { cost: Int = 0, slips: Int = 0, is_started: Bool = false }

Reading is Ordered

// Returns none for a press whose key doesn't have the letter.
fn fit(input: Input, letter: Str) -> Int? {
  keys = [0, 1, 2].filter(key => labels[key].contains(letter))
  match input {
    :press(key) => if keys.has(key) { 0 } else { none }
    :tap(fifths) => keys.map(key => min(125 * (fifths - 5 * key).pow(2), 10_000)).min()
  }
}

fn readings(letters: Str, inputs: [Input], slips_left: Int) -> List<Reading> {
  if slips_left < 0 { return [] }
  var all = List<Reading>()
  if inputs.is_empty() { all.push(Reading { is_started: not letters.is_empty() }) }

  // Each way to begin takes some letters and some inputs, at a cost, with or without a slip.
  var beginnings = List<(Int, Int, Int, Int)>()
  if letters.size >= 1 { beginnings.push((1, 0, 0, 1)) }
  if inputs.size >= 1 { beginnings.push((0, 1, 0, 1)) }
  if letters.size >= 1 and inputs.size >= 1 {
    beginnings.push(
      if fit(inputs[0], letters[..1]) is some(cost) { (1, 1, cost, 0) } else { (1, 1, 0, 1) }
    )
  }

  if letters.size >= 2
      and inputs.size >= 2
      and fit(inputs[0], letters[1..2]) is some(first)
      and fit(inputs[1], letters[..1]) is some(second) {
    beginnings.push((2, 2, first + second, 1))
  }

  for (letter_count, input_count, cost, slips) in beginnings {
    for rest in readings(letters[letter_count..], inputs[input_count..], slips_left - slips) {
      all.push(Reading { ..rest, cost: rest.cost + cost + 7000 * slips, slips: rest.slips + slips })
    }
  }

  all
}

fn best_reading(word: Str, inputs: [Input], options: Options) -> Reading? {
  allowed = [0, 0, 1, 1].get(inputs.size) else 2
  readings(word, inputs, min(allowed, options.max_slips))
    .filter(it => options.completes_words or not it.is_started)
    .map(it => Reading { ..it, cost: it.cost + 4000 * Int(it.is_started) })
    .min_by(it => it)
}

// `weight_costs` has each word, and what its weight costs.
pub fn expected(
  weight_costs: Map<Text, Int>,
  inputs: [Input],
  options: Options,
) -> List<Suggestion> {
  if inputs.is_empty() { return [] }

  weight_costs
    .filter_map((word, weight_cost) => {
      best = try best_reading(word, inputs, options)
      score = F64(-best.cost - weight_cost) / 1000.0
      some(Suggestion { word, score, is_completion: best.is_started, slips: best.slips })
    })
    .sorted_by(it => (-it.score, weight_costs[it.word], it.word[..]))
}

// One heavy word is added, since a weight's cost is measured from the heaviest.
pub fn weight_costs_of(drawn: [HeavyOrLight]) -> Map<Text, Int> {
  var costs = Map.of(drawn, it => (it.letters.text(), if it.is_heavy { 0 } else { light_cost }))
  costs["abcd"] = 0
  costs
}

pub fn modeled_decoder(weight_costs: Map<Text, Int>, options: Options) -> Decoder {
  words = weight_costs.map((text, cost) => Word { text, weight: (F64(-cost) / 1000.0).exp() })
  Decoder(Layout.of_rows([labels.join(" ")], 10.0, 20.0), words, options)
}

pub fn enter(edit decoder: Decoder, input: Input) {
  match input {
    :tap(fifths) => decoder.tap(Point { x: F64(5 + 2 * fifths), y: 10.0 })
    :press(key) => decoder.press(key)
  }
}

test "corrected taps and presses agree with the model" (
  drawn: [HeavyOrLight; 8],
  actions: [Action?; 12],
  inputs_first: [Input?; 4],
  max_slips: Slips,
  completes_words: Bool,
) {
  weight_costs = weight_costs_of(drawn)

  // This beam has just one place for each prefix, and the empty one.
  beam_width = weight_costs.keys().sum(word => word.size) + 1
  options = Options { beam_width, completes_words, max_slips }
  var decoder = modeled_decoder(weight_costs, options), inputs = List<Input>()
  opening = inputs_first.filter_map(input => input.map(it => Action.enter(it)))
  for action in opening + actions.filter_map(it => it) {
    match action {
      :enter(input) => {
        enter(edit decoder, input)
        inputs.push(input)
      }
      :undo => expect (decoder.undo() is none) == (inputs.pop() is none)
    }

    model = expected(weight_costs, inputs, options)
    expect decoder.suggestions(99) == model
    expect decoder.suggestions(2) == model.first_items(2)
  }
}

// Every word of a, b and c, with up to this many letters.
fn all_words(most: Int) -> List<Text> {
  if most == 0 { return [] }
  rests = [Text("")] + all_words(most - 1)
  ["a", "b", "c"].flat_map(first => rests.map(rest => first + rest))
}

test "every word of up to five letters agrees with the model, after four presses" {
  weight_costs = Map.of(all_words(5), word => (word, 0))
  options = Options { beam_width: 999, completes_words: each(true, false), max_slips: 2 }
  inputs = [each(0, 1), each(1, 2), each(0, 1), each(1, 2)].map(key => Input.press(key))
  var decoder = modeled_decoder(weight_costs, options)
  for input in inputs { enter(edit decoder, input) }
  expect decoder.suggestions(999) == expected(weight_costs, inputs, options)
}

test "a word teaches as if slips were off, unless the model's best reading of it has one" (
  drawn: [Input?; 5],
  listed: [HeavyOrLight; 2],
  max_slips: Slips,
  completes_words: Bool,
) {
  inputs = drawn.filter_map(it => it)
  weight_costs = Map.of(listed, it => (it.letters.text(), 0))
  options = Options { beam_width: 1, completes_words, max_slips }
  var decoder = modeled_decoder(weight_costs, options)
  var uncorrected = modeled_decoder(weight_costs, Options {})
  for input in inputs {
    enter(edit decoder, input)
    enter(edit uncorrected, input)
  }

  // Longer words mostly have no reading with a slip, unless they're near what was typed.
  literal = decoder.literal()
  var words = all_words(3) + weight_costs.keys() + [literal]
  for at in 0..=literal.size {
    for letters in all_words(2) { words.push(literal[..at] + letters + literal[at..]) }
  }

  for word in words {
    var taught = copy decoder, untouched = copy uncorrected
    has_slip = word != literal and (best_reading(word, inputs, options)?.slips else 0) > 0
    expect taught.confirm(word) == if has_slip { 0 } else { untouched.confirm(word) }
    expect taught.offsets == untouched.offsets
  }
}
