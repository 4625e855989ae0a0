// Lemmas for `Decoder.suggestions`, and for the laws in proved.stet that compare two decoders.

part of nearkeys

// What the margin leaves of the best matches are the best within it, and scores keep their order.
proof fn survivors_are_best(decoder: Decoder, count: Size, matches: [Match]) {
  require matches == decoder.best_matches(count).filter(it => decoder.survives_margin(it))

  claim every found in matches { decoder.keeps(found) and decoder.survives_margin(found) }
  claim every kept: Match {
    if decoder.keeps(kept) and decoder.is_within_margin(kept, max_slips: slip_limit) {
      ranking.has_word(matches, kept)
        or (matches.size == count and ranking.come_before(matches, kept))
    }
  }

  claim every found in matches {
    every other: Match {
      if found.cost <= other.cost { costs.score(found.cost) >= costs.score(other.cost) }
    }
  } by {
    costs.cheaper_scores_higher(found.cost, other.cost)
  }

  claim every it: Match {
    if decoder.allows_uncorrected(it) and count > decoder.vocabulary.words.size {
      ranking.has_word(matches, it)
    }
  }

  prove every found in decoder.best_matches(count) {
    if decoder.survives_margin(found) { matches.has(found) }
  }
}

// Each word that `uncorrected` offers survives the other decoder's margin. The lemma's name is
// older than those terms, and stays because it's public.
pub proof fn plain_words_are_spared(
  decoder: Decoder,
  uncorrected: Decoder,
  count: Size,
  uncorrected_count: Size,
) {
  require decoder.adds_corrections_to(uncorrected)

  claim every wanted in uncorrected.suggestions(uncorrected_count) {
    any kept: Match {
      decoder.allows_uncorrected(kept) and decoder.is_shown_as(kept, wanted)
    }
  }

  prove every it: Match {
    uncorrected.keeps(it) == (decoder.keeps(it) and it.slips == 0)
  }

  prove every it: Match {
    uncorrected.is_within_margin(it, max_slips: slip_limit)
      == decoder.is_within_margin(it, max_slips: 0)
  }

  prove every it: Match {
    uncorrected.is_within_margin(it, max_slips: 0) == decoder.is_within_margin(it, max_slips: 0)
  }

  prove every wanted in uncorrected.suggestions(uncorrected_count) {
    any kept: Match {
      uncorrected.allows_uncorrected(kept) and uncorrected.is_shown_as(kept, wanted)
    }
  }
}

pub proof fn margin_only_takes_away(decoder: Decoder, marginless: Decoder, count: Size) {
  require decoder.adds_margin_to(marginless)

  claim is_part_of(decoder.suggestions(count), marginless.suggestions(count))
  claim identical(decoder.suggestions(count).first(), marginless.suggestions(count).first())

  all = decoder.best_matches(count)
  filter_all(all, it => marginless.survives_margin(it))
  prove if all.size > 0 { decoder.survives_margin(all[0]) }
  survivors_are_part(decoder, all)
}

proof fn survivors_are_part(decoder: Decoder, matches: [Match]) {
  require every found in matches {
    found.rank < decoder.vocabulary.words.size and found.cost >= 0
  }

  spec left = matches.filter(it => decoder.survives_margin(it)).map(it => decoder.shown(it))
  spec all = matches.map(it => decoder.shown(it))

  claim is_part_of(left, all)
  claim if matches.size == 0 or decoder.survives_margin(matches[0]) {
    identical(left.first(), all.first())
  }

  if matches.size > 0 { survivors_are_part(decoder, matches[..matches.size - 1]) }
}

// Whether `left` is what remains of `all` once some suggestions have been taken out.
pub spec fn is_part_of(left: [Suggestion], all: [Suggestion]) -> Bool {
  last = left.last() else return true
  if all.size == 0 { return false }
  earlier = all[..all.size - 1]
  is_part_of(left, earlier)
    or (identical(last, all[all.size - 1]) and is_part_of(left[..left.size - 1], earlier))
}
