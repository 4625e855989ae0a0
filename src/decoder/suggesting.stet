// Ranks the words in the last input's beams and applies the margin, for `Decoder.suggestions`.

part of nearkeys

fn Decoder.best_matches(self, count: Size) -> List<Match> {
  if @steps.is_empty() { return [] }
  ranking.best_matches(@allowed_beams(), @tree.value, count, @completes())
}

fn Decoder.apply_margin(self, take matches: List<Match>) -> List<Match> {
  proved require every found in matches { @keeps(found) }
  proved require ranking.are_best(matches, @allowed_beams(), @tree.value, @completes())

  claim result == (old matches).filter(it => @survives_margin(it))

  margin = @options.margin else return matches
  most = costs.of_margin(margin)
  (allowed, completes) = (@allowed_beams(), @completes())
  if matches.is_empty() { return matches }

  prove every it: Match {
    (@keeps(it) and it.slips == 0) == ranking.is_candidate(it, allowed[..1], @tree.value, completes)
  }

  prove every it: Match {
    @is_within_margin(it, max_slips: slip_limit)
      == ranking.is_within_margin(it, most, allowed, @tree.value, completes)
  }

  prove every it: Match {
    @is_within_margin(it, max_slips: 0)
      == ranking.is_within_margin(it, most, allowed[..1], @tree.value, completes)
  }

  ranking.apply_margin(most, matches, allowed, @tree.value, completes)
}

fn Decoder.allowed_beams(self) -> [beams.Beam] { @stage_after(@steps.size).allowed(@steps.size) }

// A finger that's lifted has reached the end of its word.
fn Decoder.completes(self) -> Bool {
  @options.completes_words and @steps.last()?.input is not some(:swipe(_))
}

fn Decoder.shown(self, found: Match) -> Suggestion {
  proved require found.rank < @vocabulary.words.size, found.cost >= 0

  Suggestion {
    word: @vocabulary.words[found.rank].text,
    score: costs.score(found.cost),
    is_completion: found.is_completion,
    slips: found.slips,
  }
}
