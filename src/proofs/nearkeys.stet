// How two decoders' suggestions compare, for the laws in proved.stet.

part of nearkeys

// Each word that `plain` offers is one that the other decoder's margin spares.
pub proof fn plain_words_are_spared(
  decoder: Decoder,
  plain: Decoder,
  count: Size,
  plain_count: Size,
) {
  require decoder.adds_corrections_to(plain)

  claim every wanted in plain.suggestions(plain_count) {
    any kept: Match {
      decoder.allows_uncorrected(kept) and decoder.is_shown_as(kept, wanted)
    }
  }

  prove every it: Match { plain.keeps(it) == (decoder.keeps(it) and it.slips == 0) }
  prove every it: Match {
    plain.is_within_margin(it, 2) == decoder.is_within_margin(it, 0)
  }

  prove every it: Match {
    plain.is_within_margin(it, 0) == decoder.is_within_margin(it, 0)
  }

  prove every wanted in plain.suggestions(plain_count) {
    any kept: Match {
      plain.allows_uncorrected(kept) and plain.is_shown_as(kept, wanted)
    }
  }
}

pub proof fn margin_only_takes_away(decoder: Decoder, plain: Decoder, count: Size) {
  require decoder.adds_margin_to(plain)

  claim is_part_of(decoder.suggestions(count), plain.suggestions(count))
  claim identical(decoder.suggestions(count).first(), plain.suggestions(count).first())

  all = decoder.best_matches(count)
  filter_all(all, it => plain.spares(it))
  prove if all.size > 0 { decoder.spares(all[0]) }
  spared_are_part(decoder, all)
}

proof fn spared_are_part(decoder: Decoder, matches: [Match]) {
  require every found in matches {
    found.rank < decoder.vocabulary.words.size and found.cost >= 0
  }

  spec left = matches.filter(it => decoder.spares(it)).map(it => decoder.shown(it))
  spec all = matches.map(it => decoder.shown(it))

  claim is_part_of(left, all)
  claim if matches.size == 0 or decoder.spares(matches[0]) { identical(left.first(), all.first()) }

  if matches.size > 0 { spared_are_part(decoder, matches[..matches.size - 1]) }
}

// Whether `left` is what remains of `all` once some suggestions have been taken out.
pub spec fn is_part_of(left: [Suggestion], all: [Suggestion]) -> Bool {
  last = left.last() else return true
  if all.size == 0 { return false }
  earlier = all[..all.size - 1]
  is_part_of(left, earlier)
    or (identical(last, all[all.size - 1]) and is_part_of(left[..left.size - 1], earlier))
}
