// Checks accuracy on 200,000 words, where the beam has to drop most prefixes, and tries huge
// inputs.

import nearkeys { Decoder, Options, Point, Word }
import random
import /bench/trials
import /bench/typist { Slip, Typist }
import /tests/helpers/paths { circle, sideways, slowed, trembled }
import /tests/helpers/symbol_keys { symbols, with_symbols }

data Unmet { expectation: Text }

fn demand(expectation: Str, holds: Bool) {
  if not holds { fail Unmet { expectation } }
}

// The 300 heaviest words that have four letters or more, of a list that has its heaviest first.
fn common(words: [Word]) -> List<Text> {
  words.filter(word => word.text.size >= 4).first_items(300).map(word => copy word.text)
}

fn correct_slips(words: [Word]) {
  layout = trials.qwerty()
  var decoder = Decoder(layout, words, Options { max_slips: 2 })
  texts = trials.prose(words.filter(word => word.text.size >= 4), 200)
  goals: List<(List<Slip>, Int)> = [
    ([], 98),
    ([:missed], 70),
    ([:extra], 95),
    ([:swapped], 85),
    ([:missed, :extra], 70),
  ]
  for (slips, percent) in goals {
    var steady = Typist { rng: random.new(3), spread: 0.35 }
    tally = trials.run(copy decoder, texts, learns: false, (edit typing, text) => {
      for point in steady.taps(layout, steady.slipped(layout, text, slips)) { typing.tap(point) }
    })

    demand(
      "{percent}% are in the top three with {slips}: {tally}",
      tally.in_top_three * 100 >= percent * texts.size,
    )
  }

  for _ in 0..4 { decoder.tap(layout.keys[0].center) }
  all = decoder.suggestions(1 << 40).map(it => it.word)
  demand("no word is offered twice among {all.size}", Set.of(all).size == all.size)

  // A held key has the most readings, since a slip fits anywhere in it.
  for _ in 4..100_000 { decoder.tap(layout.keys[0].center) }
  var same = copy decoder
  demand("a long word with no slip teaches", same.confirm("Q".repeat(100_000)) == 100_000)
  demand("a long word with a slip doesn't", decoder.confirm("mm" + "q".repeat(100_000)) == 0)
}

fn leave_out_hopeless_words(words: [Word]) {
  layout = trials.qwerty()
  texts = trials.prose(words, 500)
  tallies = [none, some(7.0)].map(margin => {
    var steady = Typist { rng: random.new(3), spread: 0.35 }
    fresh = Decoder(layout, words, Options { margin })
    trials.run(fresh, texts, learns: false, (edit decoder, text) => {
      for point in steady.taps(layout, text) { decoder.tap(point) }
    })
  })

  demand(
    "a margin of 7 halves the runners-up, and loses no word that was meant: {tallies}",
    tallies[1].runners_up * 2 <= tallies[0].runners_up
      and tallies[1].in_top_three == tallies[0].in_top_three,
  )

  // With no corrections, these words all tie. With them, "q" is far ahead.
  tied = words.filter(word => word.text.size > 2).map(word => Word { ..word, weight: 1.0 })
  options = Options { beam_width: 999, max_slips: 1, margin: 0.0 }
  var decoder = Decoder(layout, tied + [Word { text: "q", weight: 1.0 }], options)
  for _ in 0..2 { decoder.tap(Point { x: -999.0, y: -999.0 }) }
  all = decoder.suggestions(1 << 40)
  demand("a correction pushes out none of them", all.size == tied.size + 1 and all[0].word == "q")
}

fn swipe_below_small_keys(words: [Word]) {
  layout = trials.qwerty(20.0, 30.0)
  rare = symbols.char_list().map(symbol => Word { text: "a{symbol}", weight: 0.000001 })
  crowded = Decoder(with_symbols(layout, 7.0, 10.0), words + rare)
  firsts = [Decoder(layout, words), crowded].map(fresh => {
    var steady = Typist { rng: random.new(3), spread: 0.35 }
    tally = trials.run(copy fresh, common(words), learns: false, (edit decoder, text) => {
      decoder.swipe(steady.swipe(layout, text))
    })

    tally.first
  })

  demand(
    "small keys that only rare words use don't change swipes: {firsts}",
    (firsts[0] - firsts[1]).abs() <= 3,
  )
}

fn swipe_with_trembling(words: [Word]) {
  layout = trials.qwerty(20.0, 30.0)
  fresh = Decoder(layout, words)
  var perfect = Typist { rng: random.new(3), spread: 0.0 }

  var decoder = copy fresh
  decoder.swipe(trembled(perfect.taps(layout, "evaw"), 0, sideways(6.0), 12))
  best = decoder.suggestions(1)[0].word
  demand("trembling on e leaves evaw, and not {best}", best == "evaw")

  tremors: List<(Int?, List<Point>, Int, Int)> = [
    (none, [], 0, 299),
    (0, sideways(6.0), 12, 290),
    (0, sideways(6.0), 30, 290),
    (1, sideways(6.0), 12, 290),
    (none, sideways(6.0), 6, 290),
    (0, circle(6.0), 12, 290),
  ]
  for (only_at, moves, times, goal) in tremors {
    tally = trials.run(copy fresh, common(words), learns: false, (edit typing, text) => {
      typing.swipe(trembled(perfect.taps(layout, text), only_at, moves, times))
    })

    demand("{goal} come first with {times} times {moves}: {tally}", tally.first >= goal)
  }
}

fn main() {
  words = trials.invented_words(200_000)
  layout = trials.qwerty()
  fresh = Decoder(layout, words)
  texts = trials.prose(words, 500)

  var steady = Typist { rng: random.new(3), spread: 0.35 }
  taps = trials.run(fresh, texts, learns: false, (edit decoder, text) => {
    for point in steady.taps(layout, text) { decoder.tap(point) }
  })

  demand("95% of tapped words come first: {taps}", taps.first >= 475)

  swipes = trials.run(fresh, texts, learns: false, (edit decoder, text) => {
    decoder.swipe(steady.swipe(layout, text))
  })

  demand("85% of swiped words come first: {swipes}", swipes.first >= 425)

  // A narrow beam makes the most of any bias in which prefixes are kept.
  narrow = Decoder(layout, words, Options { beam_width: 16 })
  by_speed = [1000.0, 9.0, 4.0, 1.0].map(gap => {
    var same = Typist { rng: random.new(3), spread: 0.35 }
    tally = trials.run(copy narrow, texts, learns: false, (edit decoder, text) => {
      decoder.swipe(slowed(same.swipe(layout, text), gap))
    })

    tally.first
  })

  demand(
    "a swipe's speed changes accuracy by under 2%: {by_speed}",
    by_speed.all(first => first >= 400 and (first - by_speed[0]).abs() < 10),
  )

  var skewed = Typist { ..steady, habit: Point { x: 0.35, y: 0.35 } }
  misses = [false, true].map(learns => {
    tally = trials.run(copy fresh, texts, learns, (edit decoder, text) => {
      for point in skewed.taps(layout, text) { decoder.tap(point) }
    })

    texts.size - tally.first
  })

  demand("learning removes a third of the misses: {misses}", misses[1] * 3 <= misses[0] * 2)

  var decoder = copy fresh
  decoder.swipe(steady.swipe(layout, "qmpz".repeat(30_000)))
  demand("a scribble of a million points is decoded", decoder.suggestions(3).size == 3)

  decoder.clear()
  decoder.tap(layout.keys[0].center)
  demand("one tap can be completed to every word", decoder.suggestions(1 << 40).size == words.size)

  for _ in 1..100_000 { decoder.tap(layout.keys[0].center) }
  demand("a held key is read literally", decoder.literal() == "q".repeat(100_000))

  correct_slips(words)
  leave_out_hopeless_words(words)
  swipe_below_small_keys(words)
  swipe_with_trembling(words)
}
