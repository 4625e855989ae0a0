// A bounded set of guesses at which prefix has been typed so far.

import sorted
import ./costs { Cost }
import ./prefix_tree { NodeId, PrefixTree }

// The most hypotheses that are kept after each input.
pub type Width = Size where it >= 1

// `cost` is how badly the input fits the prefix. It leaves out the weights of the words.
pub data Hypothesis { node: NodeId, cost: Cost }

pub fn start(tree: PrefixTree) -> List<Hypothesis> {
  if tree.root() is some(node) { [Hypothesis { node, cost: 0 }] } else { [] }
}

// Extends each hypothesis by one letter. A letter whose cost is none is ruled out.
pub fn advance(
  beam: [Hypothesis],
  tree: PrefixTree,
  letter_costs: [Cost?],
  width: Width,
) -> List<Hypothesis> {
  claim result.size <= width

  var longer = List<Hypothesis>()
  for parent in beam {
    tree.each_child(parent.node, (node, child) => {
      if letter_costs[child.letter] is some(cost) {
        longer.push(Hypothesis { node, cost: parent.cost + cost })
      }
    })
  }

  pruned(longer, tree, width)
}

// Keeps the hypotheses that lead to the cheapest words. The one that fits the input best is always
// among them, or else common words could crowd out a rare one that's being typed perfectly.
pub fn pruned(candidates: [Hypothesis], tree: PrefixTree, width: Width) -> List<Hypothesis> {
  claim result.size <= width

  closest = candidates.min_by(it => (it.cost, tree.nodes[it.node].best_rank)) else return []
  sorted.smallest(candidates, width, (a, b) => {
    (a != closest, outlook(a, tree), a.node) < (b != closest, outlook(b, tree), b.node)
  })
}

fn outlook(hypothesis: Hypothesis, tree: PrefixTree) -> Cost {
  hypothesis.cost + tree.nodes[hypothesis.node].best_cost
}
