// Prints accuracy and speed for a simulated typist. It takes a file whose lines each have a word in
// a to z, a space and a weight. Without one, it makes up 200,000 words.

import io
import nearkeys { Decoder, Options, Point, Word }
import random
import ./trials { Tally }
import ./typist { Slip, Typist, keys_for }

const trial_words = 1000

data BadLine { number: Int }

fn read_words(file: Path) -> List<Word> {
  var words = List<Word>()
  contents = io.read_text(file)
  for index, line in contents.lines() {
    (text, rest) = line.cut(' ')
    words.push(Word { text, weight: rest?.to_float() else fail BadLine { number: index + 1 } })
  }

  words
}

fn report<E>(name: Str, trial: fn() -> Tally fails E) fails E {
  start = Clock.monotonic()
  tally = trial()
  time = (Clock.monotonic() - start) / trial_words
  counts = "first {tally.first}, in the top three {tally.in_top_three}, literal {tally.literal}"
  Console.print("{name.pad_end(26)} {counts}, runners-up {tally.runners_up}, {time} a word")
}

// Types words of four letters or more, with no slip, with each kind, and with two.
fn report_slips(words: [Word], options: Options) {
  Console.print("With max_slips at {options.max_slips}, on words of four letters or more:")
  texts = trials.prose(words.filter(word => word.text.size >= 4), trial_words)
  mistakes: List<List<Slip>> = [[], [:missed], [:extra], [:swapped], [:wrong], [:missed, :extra]]
  for (input, layout) in [("taps", trials.qwerty()), ("presses", trials.keypad())] {
    fresh = Decoder(layout, words, options)
    for slips in mistakes {
      var steady = Typist { rng: random.new(3), spread: 0.35 }
      report(
        "{input} {slips}",
        () => trials.run(fresh, texts, learns: false, (edit decoder, text) => {
          aimed = steady.slipped(layout, text, slips)
          if input == "taps" {
            for point in steady.taps(layout, aimed) { decoder.tap(point) }
          } else {
            for key in keys_for(layout, aimed) { decoder.press(key) }
          }
        }),
      )
    }
  }
}

// Types words with no slips, in each way.
fn report_inputs(words: [Word], options: Options) {
  layout = trials.qwerty()
  fresh = Decoder(layout, words, options)
  texts = trials.prose(words, trial_words)
  var steady = Typist { rng: random.new(3), spread: 0.35 }
  var skewed = Typist { ..steady, habit: Point { x: 0.35, y: 0.35 } }
  report("taps", () => trials.run(fresh, texts, learns: false, (edit decoder, text) => {
    for point in steady.taps(layout, text) { decoder.tap(point) }
  }))

  for (name, learns) in [("a habit, ignored", false), ("a habit, learned", true)] {
    report(name, () => trials.run(fresh, texts, learns, (edit decoder, text) => {
      for point in skewed.taps(layout, text) { decoder.tap(point) }
    }))
  }

  report("swipes", () => trials.run(fresh, texts, learns: false, (edit decoder, text) => {
    decoder.swipe(steady.swipe(layout, text))
  }))

  phone = Decoder(trials.keypad(), words, options)
  report("presses", () => trials.run(phone, texts, learns: false, (edit decoder, text) => {
    for key in keys_for(phone.layout, text) { decoder.press(key) }
  }))
}

fn main() {
  words = if Env.args() is [file] { read_words("{file}") } else { trials.invented_words(200_000) }
  start = Clock.monotonic()
  _ = Decoder(trials.qwerty(), words)
  Console.print("Loaded {words.size} words in {Clock.monotonic() - start}. Of {trial_words} typed:")

  report_inputs(words, Options {})
  for max_slips in 0..=2 { report_slips(words, Options { max_slips }) }
  for margin in [3.0, 5.0, 7.0, 10.0] {
    Console.print("With a margin of {margin}:")
    report_inputs(words, Options { margin })
    report_slips(words, Options { max_slips: 1, margin })
  }
}
