// Which words a margin leaves, and what it mustn't change, on generated input.

import nearkeys { Options, Slips, Suggestion }
import ./helpers/generated {
  DrawnWord, Gesture, Letterwise, Narrow, WholeMargin, joined, make, uneven_decoder,
}
import ./slip_model

test "a margin only takes words away, and changes neither the literal reading nor learning" (
  drawn: [DrawnWord<7>; 20],
  opening: [Letterwise?; 4],
  rest: [Gesture<2>?; 3],
  options: Options,
  beam_width: Narrow,
  whole_margin: WholeMargin,
) {
  margin = each(F64(whole_margin), options.margin else 0.0)
  usual = Options { ..options, beam_width: beam_width.pow(3), margin: none }
  var marginless = uneven_decoder(drawn, usual)
  var decoder = uneven_decoder(drawn, Options { ..usual, margin })
  var has_swipe = false
  for gesture in joined(opening, rest) {
    make(edit marginless, gesture)
    make(edit decoder, gesture)
    has_swipe = has_swipe or gesture is :swipe(_)
    expect decoder.literal() == marginless.literal()
    for count in [1, 3, 99] {
      (all, left) = (marginless.suggestions(count), decoder.suggestions(count))
      expect left == all.filter(it => left.has(it)) and left.first() == all.first()

      close = all.filter(it => ((all[0].score - it.score) * 1e3).round() <= (margin * 1e3).round())
      expect left.starts_with(close)
      if options.max_slips == 0 or has_swipe { expect left == close }
    }
  }

  for word in drawn {
    var taught = copy decoder, same = copy marginless
    expect taught.confirm(word.word().text) == same.confirm(word.word().text)
    expect taught.offsets == same.offsets
  }
}

// Returns the words that score at most the margin below the first.
fn contenders(ranked: [Suggestion], margin: F64) -> List<Text> {
  ranked
    .filter(it => ((ranked[0].score - it.score) * 1000.0).round() <= (margin * 1000.0).round())
    .map(it => it.word)
}

// Costs are multiples of 125, so words are often exactly at such a margin.
type Eighths = Int where 0 <= it <= 96

test "a margin leaves the words that are near the model's best, with or without its corrections" (
  drawn: [slip_model.HeavyOrLight; 8],
  inputs: [slip_model.Input; 6],
  max_slips: Slips,
  completes_words: Bool,
  eighths: Eighths,
) {
  weight_costs = slip_model.weight_costs_of(drawn)
  margin = F64(eighths) / 8.0
  options = Options { completes_words, max_slips, margin }
  var decoder = slip_model.modeled_decoder(weight_costs, options)
  for at, input in inputs {
    slip_model.enter(edit decoder, input)
    all = slip_model.expected(weight_costs, inputs[..at + 1], options)
    uncorrected =
      slip_model.expected(weight_costs, inputs[..at + 1], Options { ..options, max_slips: 0 })
    kept = contenders(all, margin) + contenders(uncorrected, margin)
    for count in 0..=9 {
      expect decoder.suggestions(count) == all.first_items(count).filter(it => kept.has(it.word))
    }
  }
}
