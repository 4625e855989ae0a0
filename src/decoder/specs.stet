// The terms that the claims in nearkeys.stet and proved.stet are stated in. None of this ever runs.

part of nearkeys

pub spec fn Decoder.knows_only(self, words: [Word]) -> Bool {
  @vocabulary.words.size <= words.size
    and every word in @vocabulary.words { is_listed(word.text, words) }
}

// Whether `uncorrected` corrects nothing, and is otherwise the same as this one, with the same
// inputs.
pub spec fn Decoder.adds_corrections_to(self, uncorrected: Decoder) -> Bool {
  uncorrected.options == Options { ..@options, max_slips: 0 }
    and identical(@layout, uncorrected.layout)
    and identical(@offsets, uncorrected.offsets)
    and identical(@alphabet, uncorrected.alphabet)
    and identical(@resting_keys, uncorrected.resting_keys)
    and identical(@vocabulary, uncorrected.vocabulary)
    and identical(@tree, uncorrected.tree)
    and @start.beams[0] == uncorrected.start.beams[0]
    and @steps.size == uncorrected.steps.size
    and every at, step in @steps {
      identical(step.input, uncorrected.steps[at].input)
        and step.stage.beams[0] == uncorrected.steps[at].stage.beams[0]
    }
}

// Whether `marginless` has no margin, and is otherwise the same as this one, with the same inputs.
pub spec fn Decoder.adds_margin_to(self, marginless: Decoder) -> Bool {
  identical(marginless, Decoder { ..self, options: Options { ..@options, margin: none } })
}

spec fn has_no_word_twice(offered: [Suggestion]) -> Bool {
  every later in 0..offered.size {
    every earlier in 0..later { offered[earlier].word != offered[later].word }
  }
}

spec fn has_best_first(offered: [Suggestion]) -> Bool {
  every at in 1..offered.size { offered[at - 1].score >= offered[at].score }
}

// There are no more slips than were allowed, at most one for two inputs, and none with a swipe.
spec fn Decoder.allows_slips(self, slip_count: Int) -> Bool {
  slip_count <= @options.max_slips
    and 2 * slip_count <= @steps.size
    and (slip_count == 0 or not @steps.any(step => step.input is :swipe(_)))
}

// Whether it's a word that the beam keeps and the margin leaves, scored by its fit and its weight.
spec fn Decoder.may_offer(self, suggestion: Suggestion) -> Bool {
  any kept: Match {
    @keeps(kept) and @survives_margin(kept) and @is_shown_as(kept, suggestion)
  }
}

// A word that the beam keeps, within any margin, is only left out if the list is full of words that
// score as well.
spec fn Decoder.misses_no_better_word(self, offered: [Suggestion], count: Int) -> Bool {
  every kept: Match {
    if @keeps(kept) and @is_within_margin(kept, max_slips: slip_limit) {
      @is_offered(kept, offered)
        or (offered.size == count and offered.all(it => it.score >= costs.score(kept.cost)))
    }
  }
}

// A correction doesn't push a word out of the margin.
spec fn Decoder.misses_no_uncorrected_word(self, offered: [Suggestion]) -> Bool {
  every it: Match {
    if @allows_uncorrected(it) { @is_offered(it, offered) }
  }
}

// Whether the beam has spelled a word, or begun one that may be completed, at this cost and with
// two inputs for each slip.
spec fn Decoder.keeps(self, it: Match) -> Bool {
  step = @steps.last() else return false
  completes = @options.completes_words and step.input is :tap(_) | :press(_)
  it.rank < @vocabulary.words.size
    and it.cost >= 0
    and 2 * it.slips <= @steps.size
    and ranking.is_candidate(it, step.stage.beams, @tree.value, completes)
}

// Whether a match is within the margin, if there's one, of every word with up to this many slips.
spec fn Decoder.is_within_margin(self, it: Match, max_slips: Int) -> Bool {
  margin = @options.margin else return true
  every other: Match {
    if @keeps(other) and other.slips <= max_slips {
      it.cost - other.cost <= costs.of_margin(margin)
    }
  }
}

// Whether a match could be offered with `max_slips` at 0.
spec fn Decoder.allows_uncorrected(self, it: Match) -> Bool {
  @keeps(it) and it.slips == 0 and @is_within_margin(it, max_slips: 0)
}

// Whether a match is within the margin, or its word would be with no corrections.
spec fn Decoder.survives_margin(self, it: Match) -> Bool {
  @is_within_margin(it, max_slips: slip_limit) or any uncorrected: Match {
    uncorrected.rank == it.rank and @allows_uncorrected(uncorrected)
  }
}

spec fn Decoder.is_offered(self, kept: Match, suggestions: [Suggestion]) -> Bool {
  @keeps(kept)
    and suggestions.any(
      it => it.word == @vocabulary.words[kept.rank].text and it.score >= costs.score(kept.cost)
    )
}

spec fn Decoder.is_shown_as(self, it: Match, suggestion: Suggestion) -> Bool {
  it.rank < @vocabulary.words.size
    and it.cost >= 0
    and suggestion.word == @vocabulary.words[it.rank].text
    and identical(suggestion.score, costs.score(it.cost))
    and suggestion.is_completion == it.is_completion
    and suggestion.slips == it.slips
}

// Whether any of the first `count` inputs is a swipe.
spec fn has_swipe(steps: [Step], count: Int) -> Bool {
  any at, step in steps { at < count and step.input is :swipe(_) }
}

spec fn begins_at(input: Input, touch: Point) -> Bool {
  match input {
    :tap(point) => identical(point, touch)
    :press(_) => false
    :swipe(path) => path.size > 0 and identical(path[0], touch)
  }
}

spec fn is_finite(input: Input) -> Bool {
  match input {
    :tap(point) => point.is_finite()
    :press(_) => true
    :swipe(path) => path.size > 0 and path.all(point => point.is_finite())
  }
}
