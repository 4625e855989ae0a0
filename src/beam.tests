import ./alphabet { Alphabet }
import ./layout { Layout }
import ./vocabulary { Vocabulary, Word }

// The words are "a", "b" and "c", which cost 0, 2303 and 4605.
fn ranks_kept(letter_costs: [Cost?], width: Width) -> List<u32> {
  words = [("a", 100.0), ("b", 10.0), ("c", 1.0)].map(((text, weight)) => Word { text, weight })
  tree = PrefixTree(Vocabulary(words), Alphabet(Layout.of_rows(["a b c"], 1.0, 1.0)))
  advance(start(tree), tree, letter_costs, width).map(it => tree.nodes[it.node].best_rank).sorted()
}

test "a letter that's ruled out isn't followed" { expect ranks_kept([0, none, 0], 3) == [0, 2] }

test "a full beam keeps the closest fit, and then goes by fit and weight together" {
  expect ranks_kept([1000, 1000, 0], 1) == [2]
  expect ranks_kept([1000, 1000, 0], 2) == [0, 2]
  expect ranks_kept([4000, 1000, 0], 2) == [1, 2]
  expect ranks_kept([0, 0, 0], 2) == [0, 1]
}
