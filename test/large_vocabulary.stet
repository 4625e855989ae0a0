// Checks accuracy on 200,000 words, where the beam has to drop most prefixes, and tries huge
// inputs.

import nearkeys { Decoder, Options, Point, Word }
import /bench/trials
import /bench/typist { Slip, Typist }
import /tests/helpers/paths { circle, sideways, slowed, trembled }
import /tests/helpers/symbol_keys { symbols, with_symbols }

data Unmet { expectation: Text }

fn demand(expectation: Str, holds: Bool) {
  if not holds { fail Unmet { expectation } }
}

// The 300 heaviest words that have four letters or more, of a list that has its heaviest first.
fn common(words: [Word]) -> List<Text> {
  trials.long_words(words).first_items(300).map(word => copy word.text)
}

fn hold_q(edit decoder: Decoder, taps: Int) {
  center = decoder.layout.keys[0].center
  for _ in 0..taps { decoder.tap(center) }
}

fn check_taps(fresh: Decoder, texts: [Text], edit steady: Typist) {
  tally = trials.run_taps(fresh, texts, edit steady)
  demand("95% of tapped words come first: {tally}", tally.first >= 475)
}

fn check_swipes(fresh: Decoder, texts: [Text], edit steady: Typist) {
  tally = trials.run_swipes(fresh, texts, edit steady)
  demand("85% of swiped words come first: {tally}", tally.first >= 425)
}

fn check_swipe_speeds(words: [Word], texts: [Text]) {
  // A narrow beam makes the most of any bias in which prefixes are kept.
  narrow = Decoder(trials.qwerty(), words, Options { beam_width: 16 })
  by_speed = [1000.0, 9.0, 4.0, 1.0].map(gap => {
    var steady = Typist()
    tally = trials.run(copy narrow, texts, learns: false, (edit decoder, text) => {
      decoder.swipe(slowed(steady.swipe(narrow.layout, text), gap))
    })

    tally.first
  })

  demand(
    "a swipe's speed changes accuracy by under 2%: {by_speed}",
    by_speed.all(first => first >= 400 and (first - by_speed[0]).abs() < 10),
  )
}

fn check_learning(fresh: Decoder, texts: [Text], steady: Typist) {
  var skewed = steady.skewed()
  ignored = texts.size - trials.run_taps(fresh, texts, edit skewed).first
  learned = texts.size - trials.run_taps(fresh, texts, edit skewed, learns: true).first
  demand(
    "learning removes a third of {ignored} misses: {learned} are left",
    learned * 3 <= ignored * 2,
  )
}

fn check_scribble(take decoder: Decoder, edit steady: Typist) {
  decoder.swipe(steady.swipe(decoder.layout, "qmpz".repeat(30_000)))
  demand("a scribble of a million points is decoded", decoder.suggestions(3).size == 3)
}

fn check_completing_all(take decoder: Decoder, word_count: Int) {
  hold_q(edit decoder, taps: 1)
  demand("one tap can be completed to every word", decoder.suggestions(1 << 40).size == word_count)
}

fn check_held_key(take decoder: Decoder) {
  hold_q(edit decoder, taps: 100_000)
  demand("a held key is read literally", decoder.literal() == "q".repeat(100_000))
}

fn check_slips(correcting: Decoder, words: [Word]) {
  texts = trials.prose(trials.long_words(words), 200)
  goals: List<(List<Slip>, Int)> = [
    ([], 98),
    ([:missed], 70),
    ([:extra], 95),
    ([:swapped], 85),
    ([:missed, :extra], 70),
  ]
  for (slips, percent) in goals {
    var steady = Typist()
    tally = trials.run_taps(correcting, texts, edit steady, slips)
    demand(
      "{percent}% are in the top three with {slips}: {tally}",
      tally.in_top_three * 100 >= percent * texts.size,
    )
  }
}

fn check_no_word_twice(take correcting: Decoder) {
  hold_q(edit correcting, taps: 4)
  all = correcting.suggestions(1 << 40).map(it => it.word)
  demand("no word is offered twice among {all.size}", Set.of(all).size == all.size)
}

// A held key has the most readings, since a slip fits anywhere in it.
fn check_held_key_with_slips(take correcting: Decoder) {
  hold_q(edit correcting, taps: 100_000)
  var same = copy correcting
  demand("a long word with no slip teaches", same.confirm("Q".repeat(100_000)) == 100_000)
  demand("a long word with a slip doesn't", correcting.confirm("mm" + "q".repeat(100_000)) == 0)
}

fn check_margin(words: [Word], texts: [Text]) {
  tallies = [none, some(7.0)].map(margin => {
    var steady = Typist()
    trials.run_taps(Decoder(trials.qwerty(), words, Options { margin }), texts, edit steady)
  })

  demand(
    "a margin of 7 halves the runners-up, and loses no word that was meant: {tallies}",
    tallies[1].runners_up * 2 <= tallies[0].runners_up
      and tallies[1].in_top_three == tallies[0].in_top_three,
  )
}

fn check_margin_with_ties(words: [Word]) {
  // With no corrections, these words all tie. With them, "q" is far ahead.
  tied = words.filter(word => word.text.size > 2).map(word => Word { ..word, weight: 1.0 })
  options = Options { beam_width: 999, max_slips: 1, margin: 0.0 }
  var decoder = Decoder(trials.qwerty(), tied + [Word { text: "q", weight: 1.0 }], options)
  for _ in 0..2 { decoder.tap(Point { x: -999.0, y: -999.0 }) }
  all = decoder.suggestions(1 << 40)
  demand("a correction pushes out none of them", all.size == tied.size + 1 and all[0].word == "q")
}

fn check_small_keys(words: [Word]) {
  layout = trials.qwerty(20.0, 30.0)
  rare = symbols.char_list().map(symbol => Word { text: "a{symbol}", weight: 0.000001 })
  crowded = Decoder(with_symbols(layout, 7.0, 10.0), words + rare)
  firsts = [Decoder(layout, words), crowded].map(fresh => {
    var steady = Typist()
    trials.run_swipes(fresh, common(words), edit steady).first
  })

  demand(
    "small keys that only rare words use don't change swipes: {firsts}",
    (firsts[0] - firsts[1]).abs() <= 3,
  )
}

fn check_trembling(words: [Word]) {
  layout = trials.qwerty(20.0, 30.0)
  fresh = Decoder(layout, words)
  var perfect = Typist(spread: 0.0)

  var decoder = copy fresh
  decoder.swipe(trembled(perfect.taps(layout, "evaw"), 0, sideways(6.0), 12))
  best = decoder.suggestions(1)[0].word
  demand("trembling on e leaves evaw, and not {best}", best == "evaw")

  tremors: List<(Int?, List<Point>, Int, Int)> = [
    (none, [], 0, 299),
    (0, sideways(6.0), 12, 290),
    (0, sideways(6.0), 30, 290),
    (1, sideways(6.0), 12, 290),
    (none, sideways(6.0), 6, 290),
    (0, circle(6.0), 12, 290),
  ]
  for (only_at, moves, times, goal) in tremors {
    tally = trials.run(copy fresh, common(words), learns: false, (edit typing, text) => {
      typing.swipe(trembled(perfect.taps(layout, text), only_at, moves, times))
    })

    demand("{goal} come first with {times} times {moves}: {tally}", tally.first >= goal)
  }
}

fn main() {
  words = trials.invented_words(200_000)
  fresh = Decoder(trials.qwerty(), words)
  texts = trials.prose(words, 500)
  var steady = Typist()

  check_taps(fresh, texts, edit steady)
  check_swipes(fresh, texts, edit steady)
  check_swipe_speeds(words, texts)
  check_learning(fresh, texts, steady)
  check_scribble(fresh, edit steady)
  check_completing_all(fresh, words.size)
  check_held_key(fresh)

  correcting = Decoder(trials.qwerty(), words, Options { max_slips: 2 })
  check_slips(correcting, words)
  check_no_word_twice(correcting)
  check_held_key_with_slips(correcting)

  check_margin(words, texts)
  check_margin_with_ties(words)
  check_small_keys(words)
  check_trembling(words)
}
