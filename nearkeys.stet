// Decodes uncertain taps, shared-key presses or a swipe into ranked words, on any keyboard layout.

pub module

part src/decoder/confirming, src/decoder/specs, src/decoder/suggesting, src/proofs/nearkeys

// A panic would end the caller's program, so each index and sum here and in src/ has to be proved.
must only panic explicitly

import ./src/alphabet { Alphabet, Letter }
import ./src/beam as beams
import ./src/costs { Cost }
import ./src/habits
import ./src/layout as layouts
import ./src/prefix_tree { PrefixTree }
import ./src/ranking { Match }
import ./src/slips { Stage, slip_limit }
import ./src/stroke { Scale }
import ./src/swipe { Swipe }
import ./src/tremor
import ./src/vocabulary as vocabularies { Vocabulary, is_listed }

pub type Point = layouts.Point
pub type Key = layouts.Key
pub type Layout = layouts.Layout
pub type LayoutError = layouts.LayoutError
pub type Word = vocabularies.Word
pub type VocabularyError = vocabularies.VocabularyError
pub type Offset = habits.Offset
pub type BeamWidth = beams.Width
pub type Slips = slips.Slips
pub type Margin = costs.Margin

pub data Options {
  // How many prefixes are kept after each input, for each number of slips. A wider beam is slower,
  // and misses fewer words.
  beam_width: BeamWidth = 256,

  // Whether to suggest words that have only been started.
  completes_words: Bool = true,

  // The most missed, extra, swapped or wrong inputs that are corrected in a word: 0, 1 or 2.
  max_slips: Slips = 0,

  // Leaves out words that score more than this below the best suggestion, unless they'd be
  // offered with `max_slips` at 0. It's rounded to the nearest thousandth, as scores are.
  margin: Margin? = none,
}

// One thing that a person did.
pub type Input = tap(Point) | press(Int) | swipe(List<Point>)

pub type InputError = not_finite | no_such_key(Int) | empty_swipe | swipe_too_long

pub InputError is Shown {
  fn text(self) -> Text {
    match self {
      :not_finite => "a point has to be finite"
      :no_such_key(key) => "the layout has no key {key}"
      :empty_swipe => "a swipe needs at least one point"
      :swipe_too_long => "the swipe's length, in keys, is too large for a float"
    }
  }
}

pub data WrongKeyCount { offsets: Int, keys: Int }

pub WrongKeyCount is Shown {
  fn text(self) -> Text { "there are {@offsets} offsets for {@keys} keys" }
}

pub data Suggestion {
  // The word exactly as the vocabulary has it.
  word: Text,

  // A natural logarithm of likelihood, which is at most 0. Higher is better.
  score: F64,

  // Whether the word goes on past what's been typed.
  is_completion: Bool,

  // How many slips were corrected to read the input as this word.
  slips: Slips = 0,
}

// Each input keeps the beams that it led to, so undoing one works nothing out again.
type Step { input: Input, literal_keys: List<Int>, stage: Stage }

// One person's keyboard, and the word that they're typing. Copies share the vocabulary's memory.
pub type Decoder {
  pub readonly layout: Layout,
  pub readonly offsets: List<Offset>,  // What's been learned about each key.
  options: Options,
  alphabet: Alphabet,
  resting_keys: List<Key>,  // A swipe may tremble from edge to edge of these, and count as still.
  vocabulary: Frozen<Vocabulary>,
  tree: Frozen<PrefixTree>,
  start: Stage,
  steps: List<Step> = [],
}
  claim @offsets.size == @layout.keys.size
  // There's a beam for each number of slips, until a swipe leaves just the one with none.
  claim @start.beams.size == @options.max_slips + 1
  claim every at, step in @steps {
    step.stage.beams.size == if has_swipe(@steps, at + 1) { 1 } else { @options.max_slips + 1 }
  }
  claim @start.fits_width(@options.beam_width)
  claim every step in @steps { step.stage.fits_width(@options.beam_width) }
  claim every step in @steps { step.literal_keys.all(key => 0 <= key < @layout.keys.size) }
  claim every step in @steps { is_finite(step.input) }
  // Every number that stands for a key, a letter, a word or a prefix is in range.
  claim @alphabet.fits(@layout.keys.size) and @tree.value.fits(@alphabet.keys.size)
  claim @tree.word_costs.size == @vocabulary.words.size
  claim @start.is_sound(@tree.value, @alphabet.keys.size)
  claim every step in @steps { step.stage.is_sound(@tree.value, @alphabet.keys.size) }
  claim every pub method {
    identical(@vocabulary, old @vocabulary)
      and identical(@layout, old @layout)
      and @options == old @options
  }
  claim every pub method except [confirm, restore_offsets] { identical(@offsets, old @offsets) }

// Fails if a word has a bad weight or can't be typed, since it could then never be suggested.
pub fn Decoder.new(take layout: Layout, words: [Word], options: Options = Options {}) -> Decoder
    fails VocabularyError {
  claim if succeeds { result.knows_only(words) }
  claim if succeeds {
    identical(result.layout, old layout) and result.options == options
  }

  alphabet = Alphabet(layout)
  vocabulary = Vocabulary(words)
  tree = PrefixTree(vocabulary, alphabet)
  resting_keys = tremor.resting_keys(layout, alphabet, tree)
  offsets = List.filled(layout.keys.size, Offset {})
  start = slips.start(tree, alphabet.keys.size, options.max_slips, options.beam_width)
  Decoder {
    layout,
    offsets,
    options,
    alphabet,
    resting_keys,
    vocabulary: Frozen.of(vocabulary),
    tree: Frozen.of(tree),
    start,
  }
}

// Returns the words that can be typed on a layout, for a word list that may have others in it.
pub fn typable_words(layout: Layout, words: [Word]) -> List<Word> {
  alphabet = Alphabet(layout)
  words.filter(word => alphabet.spell(word.text) is not none)
}

// Adds one letter, from any key near the point, unless the tap is corrected as a slip.
pub fn Decoder.tap(edit self, point: Point) fails InputError {
  claim never panics
  claim fails == not point.is_finite()
  claim if fails { identical(self, old self) }
  claim if succeeds {
    @literal_keys() == (old self).literal_keys() + [@layout.key_at(point)]
  }

  if not point.is_finite() { fail :not_finite }
  key_costs = @learned_keys().map(key => costs.of_touch(key, point))
  letter_costs = @alphabet.keys.map(keys => keys.map(key => key_costs[key]).min())
  stage = @next_stage(letter_costs)
  @steps.push(Step { input: :tap(point), literal_keys: [@layout.key_at(point)], stage })
}

// Adds one of this key's letters, as with a remote control or a switch, unless the press is
// corrected as a slip. `key` is a position in `layout.keys`.
pub fn Decoder.press(edit self, key: Int) fails InputError {
  claim never panics
  claim succeeds == (0 <= key < @layout.keys.size)
  claim if fails { identical(self, old self) }
  claim if succeeds { @literal_keys() == (old self).literal_keys() + [key] }

  if not 0 <= key < @layout.keys.size { fail :no_such_key(key) }
  letter_costs = @alphabet.keys.map(keys => if keys.has(key) { some(0) } else { none })
  stage = @next_stage(letter_costs)
  @steps.push(Step { input: :press(key), literal_keys: [key], stage })
}

// Adds one or more letters, whose keys the path passes in order. `path` runs from where the finger
// came down to where it was lifted, at any sampling rate. Trembling in one place is ignored.
pub fn Decoder.swipe(edit self, path: [Point]) fails InputError {
  claim never panics except [stroke.too_many_samples]
  claim succeeds
    == (path.size > 0
      and path.all(point => point.is_finite())
      and stroke.resample(path, Scale(@layout)) is not none)
  claim if fails { identical(self, old self) }

  // It reads as the drawn keys under its samples, once for each visit.
  claim if succeeds {
    stroke.resample(path, Scale(@layout)) is some(points)
      and @literal_keys()
        == (old self).literal_keys() + points.map(point => @layout.key_at(point)).deduped()
  }

  if path.is_empty() { fail :empty_swipe }
  if not path.all(point => point.is_finite()) { fail :not_finite }
  scale = Scale(@layout)

  // The literal reading follows the path as it was drawn, trembling and all.
  drawn = stroke.resample(path, scale) else fail :swipe_too_long
  var literal_keys = drawn.map(sample => @layout.key_at(sample))
  literal_keys.dedup()

  // Words are scored on a second path, with the trembling taken out. That one can only overflow by
  // rounding, at the very ends of the floats.
  steady = stroke.resample(tremor.steadied(path, @resting_keys, scale), scale) else take drawn

  // Only the beam with no slips goes on, so nothing is corrected for the rest of the word either.
  var scorer = Swipe(steady, @learned_keys(), scale)
  beam =
    scorer.advance(@stage_after(@steps.size).beams[0], @tree.value, @alphabet, @options.beam_width)
  @steps.push(Step { input: :swipe(path), literal_keys, stage: Stage { beams: [beam] } })
}

// Takes back the last input, and returns it. Returns none if nothing has been typed.
pub fn Decoder.undo(edit self) -> ignorable Input? {
  claim never panics
  claim identical(result, (old @steps).last()?.input)
  claim identical(@steps[..], (old @steps)[..max(old @steps.size - 1, 0)])

  (try @steps.pop()).input
}

// Abandons the word, and learns nothing from it.
pub fn Decoder.clear(edit self) {
  claim never panics
  claim @steps.is_empty()

  @steps.clear()
}

// Ends the word, and learns from it. `word` is what the person chose, which may be a suggestion or
// the literal reading, and isn't added to the vocabulary. Returns how many touches were learned
// from. That leaves out any that were far from their key, and is 0 if the word has too few letters,
// or if it isn't the literal reading and its best reading has a slip.
pub fn Decoder.confirm(edit self, word: Str) -> ignorable Int {
  spec typed = old @steps

  claim never panics
  claim @steps.is_empty() and @literal_keys().is_empty()

  // Presses alone move no key, by any route, and nor does a word that's said to teach nothing.
  claim if typed.all(step => step.input is :press(_)) { result == 0 }
  claim if result == 0 { identical(@offsets, old @offsets) }

  // It only learns from a tap or a swipe's start, and never from one that follows a swipe.
  claim before habits.learn(point: touch) {
    any at in 0..typed.size {
      begins_at(typed[at].input, touch) and typed[..at].all(step => step.input is not :swipe(_))
    }
  }

  meant = @letters_meant(word)
  steps = replace(edit @steps, [])
  spelling = meant else return 0
  if spelling.size < steps.size { return 0 }

  var learned = 0
  for at, step in steps {
    invariant steps[..at].all(earlier => earlier.input is not :swipe(_))

    match step.input {
      :tap(point) => learned += Int(@learn(spelling[at], point))
      :press(_) => {}
      :swipe(path) => {
        // Only its start is sure to belong to a given letter, and nothing after it is.
        learned += Int(@learn(spelling[at], path[0]))
        break
      }
    }
  }

  learned
}

// Replaces what's been learned with the `offsets` of an earlier decoder that had the same keys in
// the same order, at any size. Inputs that have already been entered keep their scores.
pub fn Decoder.restore_offsets(edit self, offsets: [Offset]) fails WrongKeyCount {
  claim never panics
  claim succeeds == (offsets.size == @layout.keys.size)
  claim if succeeds { identical(@offsets[..], offsets) } else { identical(self, old self) }

  if offsets.size != @layout.keys.size {
    fail WrongKeyCount { offsets: offsets.size, keys: @layout.keys.size }
  }

  @offsets = offsets
}

// Returns the keys as input is scored against them, each centered on where this person lands.
pub fn Decoder.learned_keys(self) -> List<Key> {
  claim never panics
  claim result.size == @layout.keys.size
  claim every number, key in @layout.keys { key.contains(result[number].center) }

  List.filled_by(@offsets.size, number => @offsets[number].apply(@layout.keys[number]))
}

// Returns the best `count` words, best first, less any that the margin leaves out. Asking for more
// only adds to the end of the list.
pub fn Decoder.suggestions(self, count: Size) -> List<Suggestion> {
  claim never panics
  claim result.size <= count
  claim has_no_word_twice(result)
  claim has_best_first(result)
  claim every it in result { is_listed(it.word, @vocabulary.words) }
  claim every it in result { @allows_slips(it.slips) }
  claim every it in result { @may_offer(it) }
  claim @misses_no_better_word(result, count)
  claim if count > @vocabulary.words.size { @misses_no_uncorrected_word(result) }

  // The margin only filters the list that there would be without it.
  claim identical(
    result,
    @best_matches(count).filter(it => @survives_margin(it)).map(it => @shown(it)),
  )

  matches = @apply_margin(@best_matches(count))
  proof survivors_are_best(self, count, matches)
  matches.map(found => @shown(found))
}

// Returns the numbers of the keys that were touched, as they're drawn and with no guessing.
pub fn Decoder.literal_keys(self) -> List<Int> {
  claim never panics

  @steps.flat_map(step => step.literal_keys)
}

// Returns the first letter of each of `literal_keys`, whether or not they make a word.
pub fn Decoder.literal(self) -> Text {
  claim never panics
  claim result == @layout.reading(@steps.flat_map(step => step.literal_keys))

  var text = ""
  for key in @literal_keys() { text.add(@layout.keys[key].first_letter()) }
  text
}

fn Decoder.stage_after(self, input_count: Int) -> read Stage {
  proved require input_count <= @steps.size

  if input_count > 0 { @steps[input_count - 1].stage } else { @start }
}

fn Decoder.next_stage(self, take letter_costs: List<Cost?>) -> Stage {
  proved require letter_costs.size == @alphabet.keys.size, beams.are_bounded(letter_costs)

  earlier = @stage_after(@steps.size - 1)
  @stage_after(@steps.size).advance(earlier, @tree.value, letter_costs, @options.beam_width)
}
