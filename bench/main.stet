// Prints accuracy and speed for a simulated typist. It takes a file whose lines each have a word in
// a to z, a space and a weight. Without one, it makes up 200,000 words.

import io
import nearkeys { Decoder, Options, Word }
import ./trials { Tally }
import ./typist { Slip, Typist }

const trial_words = 1000

data BadLine { number: Int }

fn read_words(file: Path) -> List<Word> {
  var words = List<Word>()
  contents = io.read_text(file)
  for index, line in contents.lines() {
    (text, rest) = line.cut(' ')
    words.push(Word { text, weight: rest?.to_float() else fail BadLine { number: index + 1 } })
  }

  words
}

fn report<E>(name: Str, trial: fn() -> Tally fails E) fails E {
  start = Clock.monotonic()
  tally = trial()
  time = (Clock.monotonic() - start) / trial_words
  counts = "first {tally.first}, in the top three {tally.in_top_three}, literal {tally.literal}"
  Console.print("{name.pad_end(26)} {counts}, runners-up {tally.runners_up}, {time} a word")
}

// Types words of four letters or more, with no slip, with each kind, and with two.
fn report_slips(words: [Word], options: Options) {
  Console.print("With max_slips at {options.max_slips}, on words of four letters or more:")
  texts = trials.prose(trials.long_words(words), trial_words)
  mistakes: List<List<Slip>> = [[], [:missed], [:extra], [:swapped], [:wrong], [:missed, :extra]]

  keyboard = Decoder(trials.qwerty(), words, options)
  for slips in mistakes {
    var steady = Typist()
    report("taps {slips}", () => trials.run_taps(keyboard, texts, edit steady, slips))
  }

  phone = Decoder(trials.keypad(), words, options)
  for slips in mistakes {
    var steady = Typist()
    report("presses {slips}", () => trials.run_presses(phone, texts, edit steady, slips))
  }
}

// Types words with no slips, in each way.
fn report_inputs(words: [Word], options: Options) {
  keyboard = Decoder(trials.qwerty(), words, options)
  texts = trials.prose(words, trial_words)
  var steady = Typist()
  var skewed = steady.skewed()
  report("taps", () => trials.run_taps(keyboard, texts, edit steady))
  report("a habit, ignored", () => trials.run_taps(keyboard, texts, edit skewed))
  report("a habit, learned", () => trials.run_taps(keyboard, texts, edit skewed, learns: true))
  report("swipes", () => trials.run_swipes(keyboard, texts, edit steady))

  phone = Decoder(trials.keypad(), words, options)
  report("presses", () => trials.run_presses(phone, texts, edit steady))
}

fn main() {
  words = if Env.args() is [file] { read_words("{file}") } else { trials.invented_words(200_000) }
  start = Clock.monotonic()
  _ = Decoder(trials.qwerty(), words)
  Console.print("Loaded {words.size} words in {Clock.monotonic() - start}. Of {trial_words} typed:")

  report_inputs(words, Options {})
  for max_slips in 0..=2 { report_slips(words, Options { max_slips }) }
  for margin in [3.0, 5.0, 7.0, 10.0] {
    Console.print("With a margin of {margin}:")
    report_inputs(words, Options { margin })
    report_slips(words, Options { max_slips: 1, margin })
  }
}
