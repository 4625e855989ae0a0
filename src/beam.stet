// A bounded set of guesses at which prefix has been typed so far.

import ./costs { Cost }
import ./prefix_tree { NodeId, PrefixTree, Rank }

// The most hypotheses that are kept after each input, for each number of slips.
pub type Width = Size where it >= 1

// `cost` is how badly the input fits the prefix. It leaves out the weights of the words.
pub data Hypothesis { node: NodeId, cost: Cost }

pub type Beam = List<Hypothesis>

// Whether each prefix is in the tree, with a cost that can't overflow.
pub spec fn is_sound(beam: [Hypothesis], tree: PrefixTree) -> Bool {
  every it in beam {
    Int(it.node) < tree.nodes.size and 0 <= it.cost <= cost_limit(it.node)
  }
}

// A node comes after its parent, so its position is at least its number of letters.
pub spec fn cost_limit(node: NodeId) -> Int { Int(node) * costs.most_per_letter }

pub spec fn are_bounded(letter_costs: [Cost?]) -> Bool {
  every cost in letter_costs { 0 <= (cost else 0) <= costs.most_per_letter }
}

pub fn start(tree: PrefixTree) -> List<Hypothesis> {
  claim is_sound(result, tree)

  if tree.root() is some(node) { [Hypothesis { node, cost: 0 }] } else { [] }
}

// Extends each hypothesis by one letter, and keeps the best.
pub fn advance(
  beam: [Hypothesis],
  tree: PrefixTree,
  letter_costs: [Cost?],
  width: Width,
) -> List<Hypothesis> {
  proved require is_sound(beam, tree), tree.fits(letter_costs.size)
  proved require are_bounded(letter_costs)

  claim result.size <= width
  claim is_sound(result, tree)

  pruned(extended(beam, tree, letter_costs), tree, width)
}

// Extends each hypothesis by one letter. A letter whose cost is none is ruled out.
pub fn extended(beam: [Hypothesis], tree: PrefixTree, letter_costs: [Cost?]) -> List<Hypothesis> {
  proved require is_sound(beam, tree), tree.fits(letter_costs.size)
  proved require are_bounded(letter_costs)

  claim is_sound(result, tree)

  var longer = List<Hypothesis>()
  for parent in beam {
    children = tree.nodes[parent.node].children
    for at in children.start..children.end {
      if letter_costs[tree.nodes[at].letter] is some(cost) {
        longer.push(Hypothesis { node: NodeId(at), cost: parent.cost + cost })
      }
    }
  }

  longer
}

// Keeps the hypotheses that lead to the cheapest words. The one that fits the input best comes
// first, or else common words could crowd out a rare one that's being typed perfectly. Only
// `favorite` comes before it.
pub fn pruned(
  candidates: [Hypothesis],
  tree: PrefixTree,
  width: Width,
  favorite: Hypothesis? = none,
) -> List<Hypothesis> {
  proved require is_sound(candidates, tree)

  claim result.size == min(width, candidates.size)
  claim every kept in result { candidates.has(kept) }

  closest = candidates.min_by(it => (it.cost, tree.nodes[it.node].best_rank)) else return []
  rated = candidates.map(it => Rated {
    hypothesis: it,
    priority: (it != favorite, it != closest, it.cost + tree.nodes[it.node].best_cost, it.node),
  })

  best_of(rated, width, (a, b) => a.priority < b.priority).map(it => it.hypothesis)
}

// The lowest priority is the first to be kept.
type Rated { hypothesis: Hypothesis, priority: (Bool, Bool, Cost, NodeId) }

// Returns the hypothesis that has spelled all of the best word, or none if no word is finished.
pub fn best_finished(candidates: [Hypothesis], tree: PrefixTree) -> Hypothesis? {
  proved require is_sound(candidates, tree)

  var finished = List<(Hypothesis, Cost, Rank)>()
  for it in candidates {
    for rank in tree.words_at(it.node) {
      finished.push((it, it.cost + tree.word_costs[rank], rank))
    }
  }

  (best, _, _) = try finished.min_by(((_, cost, rank)) => (cost, rank))
  best
}

// Returns the first `width` items, in order. Unlike `sorted.smallest`, it's known to return only
// items that it was given.
pub fn best_of<T>(take items: List<T>, width: Width, before: fn(T, T) -> Bool) -> List<T> {
  claim result.size == min(width, old items.size)
  claim are_among(result, old items)

  var rest = Heap.of(items, before), best = List<T>()
  while best.size < width and rest.pop(before) is some(item) {
    invariant best.size + rest.size == old items.size
    invariant are_among(rest.items(), old items) and are_among(best, old items)

    best.push(item)
  }

  best
}

spec fn are_among<T: Exact>(chosen: [T], items: [T]) -> Bool {
  every it in chosen {
    any item in items { identical(it, item) }
  }
}
