fn words_of(pairs: [(Str, F64)]) -> List<Word> {
  pairs.map(((text, weight)) => Word { text, weight })
}

test "words are ranked by weight, and then by their text" {
  vocabulary = Vocabulary(words_of([("c", 1.0), ("b", 2.5), ("a", 1.0)]))
  expect vocabulary.words == words_of([("b", 2.5), ("a", 1.0), ("c", 1.0)])
}

test "a repeated word's weights are added" {
  vocabulary = Vocabulary(words_of([("a", 2.0), ("b", 3.0), ("a", 2.0)]))
  expect vocabulary.words == words_of([("a", 4.0), ("b", 3.0)])
}

test "a weight has to be finite and above 0, and so does a total" {
  bad = each(0.0, -1.0, F64.nan(), F64.infinity())
  expect Vocabulary(words_of([("a", 5.0), ("a", bad)])) fails :bad_weight("a")
  expect Vocabulary(words_of([("a", 1e308), ("a", 1e308)])) fails :bad_weight("a")
}
