// Turns a beam into ranked words.

import ./beam { Hypothesis, is_sound }
import ./costs { Cost }
import ./prefix_tree { NodeId, PrefixTree, Rank }

pub data Match { cost: Cost, rank: Rank, is_completion: Bool }

// Either one word, or all the words of a subtree, of which `best` is the best.
type Lead { best: Match, subtree: NodeId? }

// Returns the `count` cheapest words, each only once. A subtree is only opened when its best word
// is next in line, so the work depends on `count`, and not on how many words have the prefix.
pub fn best_matches(
  beam: [Hypothesis],
  tree: PrefixTree,
  count: Size,
  completes: Bool,
) -> List<Match> {
  proved require is_sound(beam, tree)

  claim result.size <= count
  claim every found in result { found.rank < tree.word_costs.size and found.cost >= 0 }
  claim are_distinct(result)

  var leads = Heap<Lead>()
  for hypothesis in beam {
    invariant are_sound(leads.items(), tree)

    add_words(edit leads, tree, hypothesis.node, hypothesis.cost, is_completion: false)
    if completes {
      add_children(edit leads, tree, hypothesis.node, hypothesis.cost + costs.completion)
    }
  }

  var matches = List<Match>(), seen = Set<Rank>()
  while matches.size < count and leads.pop(is_better) is some(lead) {
    invariant every found in matches { seen.has(found.rank) }
    invariant are_distinct(matches)
    invariant are_sound(leads.items(), tree)
    invariant every found in matches { found.rank < tree.word_costs.size and found.cost >= 0 }

    if lead.subtree is some(node) {
      input_cost = lead.best.cost - tree.nodes[node].best_cost
      add_words(edit leads, tree, node, input_cost, is_completion: true)
      add_children(edit leads, tree, node, input_cost)
    } else if seen.add(lead.best.rank) {
      matches.push(lead.best)
    }
  }

  matches
}

fn add_words(
  edit leads: Heap<Lead>,
  tree: PrefixTree,
  node: NodeId,
  input_cost: Cost,
  is_completion: Bool,
) {
  proved require Int(node) < tree.nodes.size, 0 <= input_cost <= most_input_cost
  proved require are_sound(leads.items(), tree)

  claim are_sound(leads.items(), tree)

  for rank in tree.words_at(node) {
    invariant are_sound(leads.items(), tree)

    best = Match { cost: input_cost + tree.word_costs[rank], rank, is_completion }
    leads.push(Lead { best, subtree: none }, is_better)
  }
}

fn add_children(edit leads: Heap<Lead>, tree: PrefixTree, parent: NodeId, input_cost: Cost) {
  proved require Int(parent) < tree.nodes.size, 0 <= input_cost <= most_input_cost
  proved require are_sound(leads.items(), tree)

  claim are_sound(leads.items(), tree)

  tree.each_child(parent, (node, child) => {
    invariant are_sound(leads.items(), tree)

    best = Match { cost: input_cost + child.best_cost, rank: child.best_rank, is_completion: true }
    leads.push(Lead { best, subtree: node }, is_better)
  })
}

fn is_better(a: Lead, b: Lead) -> Bool {
  (a.best.cost, a.best.rank, a.best.is_completion)
    < (b.best.cost, b.best.rank, b.best.is_completion)
}

pub spec fn are_distinct(matches: [Match]) -> Bool {
  every later in 0..matches.size {
    every earlier in 0..later { matches[earlier].rank != matches[later].rank }
  }
}

// More than any hypothesis costs, with room for a word's cost to be added.
const most_input_cost: Cost = 1 << 61

spec fn are_sound(leads: [Lead], tree: PrefixTree) -> Bool {
  every lead in leads {
    if lead.subtree is some(node) {
      Int(node) < tree.nodes.size
        and 0 <= lead.best.cost - tree.nodes[node].best_cost <= most_input_cost
    } else {
      lead.best.rank < tree.word_costs.size and lead.best.cost >= 0
    }
  }
}
