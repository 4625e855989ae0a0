// Turns the beams, one for each number of slips, into ranked words.

import ./beam { Beam, Hypothesis, is_sound }
import ./costs { Cost }
import ./prefix_tree { NodeId, PrefixTree, Rank }
import ./slips { Slips, most_beams }

pub data Match { cost: Cost, rank: Rank, slips: Slips, is_completion: Bool }

// Either one word, or all the words of a subtree, of which `best` is the best.
type Lead { best: Match, subtree: NodeId? }

// Returns the `count` cheapest words, each only once. A subtree is only opened when its best word
// is next in line, so the work depends on `count`, and not on how many words have the prefix.
pub fn best_matches(beams: [Beam], tree: PrefixTree, count: Size, completes: Bool) -> List<Match> {
  proved require beams.size <= most_beams, every beam in beams { is_sound(beam, tree) }

  claim result.size <= count and result.size <= tree.word_costs.size
  claim every found in result { found.rank < tree.word_costs.size and found.cost >= 0 }
  claim are_distinct(result)
  claim are_in_order(result)
  claim every found in result { is_candidate(found, beams, tree, completes) }

  // A word is only left out if the list is full of words that cost no more.
  claim every other: Match {
    if is_candidate(other, beams, tree, completes) {
      has_word(result, other) or (result.size == count and come_before(result, other))
    }
  }

  claim are_best(result, beams, tree, completes)

  var leads = first_leads(beams, tree, completes)
  var matches = List<Match>(), seen = Set<Rank>()
  while matches.size < count and next_match(edit leads, tree) is some(next) {
    invariant every rank: Rank {
      seen.has(rank) == any found in matches { found.rank == rank }
    }

    // Nothing that's still to come is cheaper than what's been taken.
    invariant every other: Match {
      if is_pending(other, leads.items(), tree) {
        is_candidate(other, beams, tree, completes) and come_before(matches, other)
      }
    }

    // No word is lost on the way.
    invariant every other: Match {
      if is_candidate(other, beams, tree, completes) {
        is_pending(other, leads.items(), tree) or has_word(matches, other)
      }
    }

    if seen.add(next.rank) { matches.push(next) }
  }

  proof pigeonhole_in_range(matches, found => Int(found.rank), 0, tree.word_costs.size)
  matches
}

// Leaves out those of the best matches that cost more than `margin` over the first. Correcting only
// adds, so a word also stays if it would be within the margin with no corrections.
pub fn apply_margin(
  margin: Cost,
  matches: [Match],
  beams: [Beam],
  tree: PrefixTree,
  completes: Bool,
) -> List<Match> {
  proved require 1 <= beams.size <= most_beams, every beam in beams { is_sound(beam, tree) }
  proved require margin >= 0, every found in matches { found.cost >= 0 }
  proved require are_best(matches, beams, tree, completes)

  claim result == matches.filter(found => survives_margin(found, margin, beams, tree, completes))

  best = matches.first() else return []
  is_in_doubt = beams.size > 1 and matches.any(found => found.cost - best.cost > margin)
  uncorrected = if is_in_doubt {
    words_within_margin(margin, beams[..1], tree, completes)
  } else {
    Set()
  }

  matches.filter(found => found.cost - best.cost <= margin or uncorrected.has(found.rank))
}

// Returns all the words that cost at most `margin` over the cheapest.
fn words_within_margin(
  margin: Cost,
  beams: [Beam],
  tree: PrefixTree,
  completes: Bool,
) -> Set<Rank> {
  proved require beams.size <= most_beams, every beam in beams { is_sound(beam, tree) }
  proved require margin >= 0

  claim every rank: Rank {
    result.has(rank) == is_word_within_margin(rank, margin, beams, tree, completes)
  }

  var leads = first_leads(beams, tree, completes), ranks = Set<Rank>()
  best = next_match(edit leads, tree) else return ranks
  ranks.add(best.rank)
  while next_match(edit leads, tree) is some(next) and next.cost - best.cost <= margin {
    invariant every rank: Rank {
      if ranks.has(rank) { is_word_within_margin(rank, margin, beams, tree, completes) }
    }

    invariant every other: Match {
      if is_pending(other, leads.items(), tree) { is_candidate(other, beams, tree, completes) }
    }

    invariant every other: Match {
      if is_candidate(other, beams, tree, completes) {
        is_pending(other, leads.items(), tree) or ranks.has(other.rank)
      }
    }

    ranks.add(next.rank)
  }

  ranks
}

fn first_leads(beams: [Beam], tree: PrefixTree, completes: Bool) -> Heap<Lead> {
  proved require beams.size <= most_beams, every beam in beams { is_sound(beam, tree) }

  claim are_sound(result.items(), tree)
  claim every it: Match {
    is_pending(it, result.items(), tree) == is_candidate(it, beams, tree, completes)
  }

  var leads = Heap<Lead>()
  for slips, beam in beams {
    for at, hypothesis in beam {
      invariant every it: Match {
        is_pending(it, leads.items(), tree)
          == ((it.slips < slips and is_candidate(it, beams, tree, completes))
            or (it.slips == slips
              and any done in 0..at { it.follows(beam[done], tree, completes) }))
      }

      cost = hypothesis.cost + slips * costs.slip
      add_words(edit leads, tree, hypothesis.node, cost, slips, is_completion: false)
      if completes {
        add_children(edit leads, tree, hypothesis.node, cost + costs.completion, slips)
      }
    }
  }

  leads
}

// Removes and returns the cheapest match that the leads stand for.
fn next_match(edit leads: Heap<Lead>, tree: PrefixTree) -> Match? {
  spec given = (old leads).items()

  proved require are_sound(leads.items(), tree)

  claim are_sound(leads.items(), tree)
  claim if result is none { leads.size == 0 }
  claim if result is some(next) {
    next.rank < tree.word_costs.size and next.cost >= 0 and is_pending(next, given, tree)
  }

  claim every it: Match {
    is_pending(it, given, tree) == (is_pending(it, leads.items(), tree) or result == it)
  }

  claim every it: Match {
    if result is some(next) and is_pending(it, given, tree) { next.cost <= it.cost }
  }

  while next_lead(edit leads, tree) is some(lead) {
    invariant every it: Match {
      is_pending(it, leads.items(), tree) == is_pending(it, given, tree)
    }

    node = lead.subtree else return lead.best
    input_cost = lead.best.cost - tree.nodes[node].best_cost
    add_words(edit leads, tree, node, input_cost, lead.best.slips, is_completion: true)
    add_children(edit leads, tree, node, input_cost, lead.best.slips)
  }

  none
}

fn next_lead(edit leads: Heap<Lead>, tree: PrefixTree) -> Lead? {
  spec given = (old leads).items()

  proved require are_sound(leads.items(), tree)

  claim are_sound(leads.items(), tree)
  claim if result is some(lead) { lead.is_sound(tree) } else { given.size == 0 and leads.size == 0 }
  claim if result is some(lead) {
    every it: Match {
      is_pending(it, given, tree)
        == (is_pending(it, leads.items(), tree) or lead.stands_for(it, tree))
    }
  }

  claim if result is some(lead) {
    every it: Match {
      if is_pending(it, given, tree) { lead.best.cost <= it.cost }
    }
  }

  leads.pop(is_better)
}

fn add_lead(edit leads: Heap<Lead>, tree: PrefixTree, lead: Lead) {
  proved require are_sound(leads.items(), tree), lead.is_sound(tree)

  claim are_sound(leads.items(), tree)
  claim every it: Match {
    is_pending(it, leads.items(), tree)
      == (is_pending(it, (old leads).items(), tree) or lead.stands_for(it, tree))
  }

  leads.push(lead, is_better)
}

fn add_words(
  edit leads: Heap<Lead>,
  tree: PrefixTree,
  node: NodeId,
  input_cost: Cost,
  slips: Slips,
  is_completion: Bool,
) {
  spec given = (old leads).items()

  proved require Int(node) < tree.nodes.size, 0 <= input_cost <= most_input_cost
  proved require are_sound(leads.items(), tree)

  claim are_sound(leads.items(), tree)
  claim every it: Match {
    is_pending(it, leads.items(), tree)
      == (is_pending(it, given, tree)
        or (tree.ends_at(Int(node), it.rank)
          and it.is_priced(input_cost, slips, is_completion, tree)))
  }

  for rank in tree.words_at(node) {
    best = Match { cost: input_cost + tree.word_costs[rank], rank, slips, is_completion }
    add_lead(edit leads, tree, Lead { best, subtree: none })
  }
}

fn add_children(
  edit leads: Heap<Lead>,
  tree: PrefixTree,
  parent: NodeId,
  input_cost: Cost,
  slips: Slips,
) {
  spec given = (old leads).items()

  proved require Int(parent) < tree.nodes.size, 0 <= input_cost <= most_input_cost
  proved require are_sound(leads.items(), tree)

  claim are_sound(leads.items(), tree)
  claim every it: Match {
    is_pending(it, leads.items(), tree)
      == (is_pending(it, given, tree)
        or (tree.ends_below(Int(parent), it.rank) and it.is_priced(input_cost, slips, true, tree)))
  }

  children = tree.nodes[parent].children
  for at in children.start..children.end {
    child = tree.nodes[at]
    best = Match {
      cost: input_cost + child.best_cost,
      rank: child.best_rank,
      slips,
      is_completion: true,
    }

    add_lead(edit leads, tree, Lead { best, subtree: NodeId(at) })
  }
}

fn is_better(a: Lead, b: Lead) -> Bool {
  (a.best.cost, a.best.rank, a.best.slips, a.best.is_completion)
    < (b.best.cost, b.best.rank, b.best.slips, b.best.is_completion)
}

// Whether a match is a word that a beam has spelled or begun, at what it costs that way.
pub spec fn is_candidate(it: Match, beams: [Beam], tree: PrefixTree, completes: Bool) -> Bool {
  it.slips < beams.size and any prefix in beams[it.slips] { it.follows(prefix, tree, completes) }
}

// Whether no candidate is cheaper than this by more than the margin.
pub spec fn is_within_margin(
  it: Match,
  margin: Int,
  beams: [Beam],
  tree: PrefixTree,
  completes: Bool,
) -> Bool {
  every other: Match {
    if is_candidate(other, beams, tree, completes) { it.cost - other.cost <= margin }
  }
}

pub spec fn is_word_within_margin(
  rank: Rank,
  margin: Int,
  beams: [Beam],
  tree: PrefixTree,
  completes: Bool,
) -> Bool {
  any it: Match {
    it.rank == rank
      and is_candidate(it, beams, tree, completes)
      and is_within_margin(it, margin, beams, tree, completes)
  }
}

// Whether a match is within the margin, or its word would be with no corrections.
pub spec fn survives_margin(
  it: Match,
  margin: Int,
  beams: [Beam],
  tree: PrefixTree,
  completes: Bool,
) -> Bool {
  is_within_margin(it, margin, beams, tree, completes)
    or (beams.size > 0 and is_word_within_margin(it.rank, margin, beams[..1], tree, completes))
}

// Whether each match is its word's cheapest candidate, and the first is the cheapest of all.
pub spec fn are_best(matches: [Match], beams: [Beam], tree: PrefixTree, completes: Bool) -> Bool {
  every at, found in matches {
    is_candidate(found, beams, tree, completes) and every other: Match {
      if is_candidate(other, beams, tree, completes) and (at == 0 or other.rank == found.rank) {
        found.cost <= other.cost
      }
    }
  }
}

spec fn Match.follows(self, prefix: Hypothesis, tree: PrefixTree, completes: Bool) -> Bool {
  cost = prefix.cost + @slips * costs.slip
  (tree.ends_at(Int(prefix.node), @rank) and @is_priced(cost, @slips, false, tree))
    or (completes
      and tree.ends_below(Int(prefix.node), @rank)
      and @is_priced(cost + costs.completion, @slips, true, tree))
}

spec fn Match.is_priced(
  self,
  input_cost: Int,
  slips: Int,
  is_completion: Bool,
  tree: PrefixTree,
) -> Bool {
  @rank < tree.word_costs.size
    and @cost == input_cost + tree.word_costs[@rank]
    and @slips == slips
    and @is_completion == is_completion
}

pub spec fn are_distinct(matches: [Match]) -> Bool {
  every later in 0..matches.size {
    every earlier in 0..later { matches[earlier].rank != matches[later].rank }
  }
}

pub spec fn are_in_order(matches: [Match]) -> Bool {
  every later in 0..matches.size {
    every earlier in 0..later { matches[earlier].cost <= matches[later].cost }
  }
}

// Whether the matches have the same word as `other`, at no greater cost.
pub spec fn has_word(matches: [Match], other: Match) -> Bool {
  any found in matches { found.rank == other.rank and found.cost <= other.cost }
}

pub spec fn come_before(matches: [Match], other: Match) -> Bool {
  every found in matches { found.cost <= other.cost }
}

spec fn is_pending(it: Match, leads: [Lead], tree: PrefixTree) -> Bool {
  opaque

  any lead in leads { lead.stands_for(it, tree) }
}

spec fn Lead.stands_for(self, it: Match, tree: PrefixTree) -> Bool {
  claim if result { @best.cost <= it.cost }

  node = @subtree else return it == @best
  if not (tree.ends_at(Int(node), it.rank) or tree.ends_below(Int(node), it.rank)) { return false }
  proof prefix_tree.best_cost_is_least(tree, Int(node), it.rank)
  it.is_priced(@best.cost - tree.nodes[node].best_cost, @best.slips, true, tree)
}

// More than any hypothesis costs, with room for a word's cost to be added.
const most_input_cost: Cost = 1 << 61

spec fn are_sound(leads: [Lead], tree: PrefixTree) -> Bool {
  opaque

  is_heap(leads, is_better) and every lead in leads { lead.is_sound(tree) }
}

spec fn Lead.is_sound(self, tree: PrefixTree) -> Bool {
  if @subtree is some(node) {
    Int(node) < tree.nodes.size and 0 <= @best.cost - tree.nodes[node].best_cost <= most_input_cost
  } else {
    @best.rank < tree.word_costs.size and @best.cost >= 0
  }
}
