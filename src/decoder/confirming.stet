// Works out which letters and keys a confirmed word says were meant, for `Decoder.confirm`.

part of nearkeys

// Returns the letters to line the inputs up with, or none if the word can't be typed or has a slip.
//
// The literal reading is spelled a key at a time. As a whole it may have more or fewer letters than
// were typed, since a key can read as a letter with marks, or compose with the one before it.
fn Decoder.letters_meant(self, word: Str) -> List<Letter>? {
  claim if result is some(spelling) { @alphabet.has_all(spelling) }

  // Whether a word is the literal reading mustn't depend on which way the keys are marked.
  pairing = @alphabet.pairing
  if pairing.for_comparing(word) != pairing.for_comparing(@literal()) {
    letters = try @alphabet.spell(word)
    return if @is_read_with_slips(letters) { none } else { letters }
  }

  var spelling = List<Letter>()
  for key in @literal_keys() {
    reading = try @alphabet.spell(@layout.keys[key].first_letter())
    spelling.push(reading[0])
  }

  spelling
}

// Whether a spelling's best reading has a slip. Its word may not be in the vocabulary, or the beam
// may have dropped it, so the inputs are read again in a tree of its own, where nothing is dropped.
fn Decoder.is_read_with_slips(self, spelling: [Letter]) -> Bool {
  proved require @alphabet.has_all(spelling)

  if @stage_after(@steps.size).beams.size == 1 { return false }
  tree = PrefixTree.of_spelling(spelling) else return false
  width = tree.nodes.size

  var stage = slips.start(tree, @alphabet.keys.size, @options.max_slips, width)
  var earlier = copy stage
  for step in @steps {
    next = stage.advance(earlier, tree, step.stage.letter_costs, width)
    earlier = replace(edit stage, next)
  }

  best = ranking.best_matches(stage.allowed(@steps.size), tree, 1, @options.completes_words)
  best.any(it => it.slips > 0)
}

// A letter that's on several keys is taken to have been aimed at the nearest.
fn Decoder.learn(edit self, letter: Letter, point: Point) -> Bool {
  proved require letter < @alphabet.keys.size, point.is_finite()

  keys = @learned_keys()
  meant = @alphabet.keys[letter].min_by(key => costs.of_touch(keys[key], point)) else never
  habits.learn(edit @offsets, @layout.keys, meant, point)
}
