import ./alphabet { Alphabet }
import ./layout { Layout }
import ./vocabulary { Vocabulary, Word }

// Ranks the words for a beam that holds both the empty prefix and "a".
fn ranked(count: Size, completes: Bool) -> List<(Text, Cost, Bool)> {
  pairs = [("abb", 100.0), ("ab", 10.0), ("aa", 10.0), ("a", 1.0)]
  vocabulary = Vocabulary(pairs.map(((text, weight)) => Word { text, weight }))
  tree = PrefixTree(vocabulary, Alphabet(Layout.of_rows(["a b"], 1.0, 1.0)))
  hypotheses = beam.start(tree) + beam.advance(beam.start(tree), tree, [7, none], 1)
  best_matches([hypotheses], tree, count, completes)
    .map(it => (copy vocabulary.words[it.rank].text, it.cost, it.is_completion))
}

test "completions are ranked among finished words, and each word comes once" {
  expect ranked(9, true)
    == [("abb", 4000, true), ("a", 4612, false), ("aa", 6303, true), ("ab", 6303, true)]
}

test "asking for fewer words gives the start of the same list" {
  count = each(0..4)
  expect ranked(count, true) == ranked(9, true)[..count]
}

test "completions can be left out" { expect ranked(9, false) == [("a", 4612, false)] }
