// Finds the prefixes whose keys a swipe passes in order.
//
// Each letter is matched with one sample of the path: the first letter with the first sample, the
// last with the last, and the others in order between them. A letter costs what a tap at its sample
// would. Each step between two letters costs more as it strays from the line between their keys.

import sorted
import ./alphabet { Alphabet }
import ./beam as beams { Hypothesis, Width }
import ./costs { Cost }
import ./layout { Key, Point }
import ./prefix_tree { NodeId, PrefixTree }
import ./stroke { Scale }

// More than any real cost, with room for others to be added.
const impossible: Cost = 1 << 61

// `costs[i]` is the cheapest way to follow the path as far as sample i, and match `key` there.
type Arrival { key: Int, costs: List<Cost> }

// A prefix that's being traced, with an arrival for each key that has its last letter.
type Trace { node: NodeId, arrivals: List<Arrival>, outlook: Cost }

// Scores one swipe against the keys.
pub type Swipe {
  samples: List<Point>,  // These and the centers are measured in keys.
  centers: List<Point>,
  touches: List<List<Cost>>,  // For each key, the cost of matching it at each sample.
  legs: Map<(Int, Int), List<Cost>> = Map(),  // For two keys, the cost of each step between them.
}

pub fn Swipe.new(samples: [Point], keys: [Key], scale: Scale) -> Swipe {
  Swipe {
    samples: samples.map(sample => scale.in_keys(sample)),
    centers: keys.map(key => scale.in_keys(key.center)),
    touches: keys.map(key => samples.map(sample => costs.of_touch(key, sample))),
  }
}

// Extends each hypothesis by the one or more letters that the swipe may stand for.
pub fn Swipe.advance(
  edit self,
  beam: [Hypothesis],
  tree: PrefixTree,
  alphabet: Alphabet,
  width: Width,
) -> List<Hypothesis> {
  claim result.size <= width

  // The width holds on the way too, each time that prefixes are given another letter.
  claim before Swipe.extend(traces: kept) { kept.size <= width }

  var traces = List<Trace>()
  for parent in beam {
    tree.each_child(parent.node, (node, child) => {
      arrivals = alphabet.keys[child.letter].map(key => @begin_at(key, parent.cost))
      traces.push(Trace(node, arrivals, child.best_cost))
    })
  }

  var ended = List<Hypothesis>()
  while not traces.is_empty() {
    keep_best(edit traces, width)
    for trace in traces {
      ended.push(Hypothesis { node: trace.node, cost: trace.cost_of_ending() })
    }

    traces = @extend(traces, tree, alphabet)
  }

  beams.pruned(ended, tree, width)
}

// Follows each trace by one more letter.
fn Swipe.extend(
  edit self,
  take traces: List<Trace>,
  tree: PrefixTree,
  alphabet: Alphabet,
) -> List<Trace> {
  var longer = List<Trace>()
  for trace in take traces {
    tree.each_child(trace.node, (node, child) => {
      arrivals = alphabet.keys[child.letter].map(key => @continue_to(key, trace.arrivals))
      longer.push(Trace(node, arrivals, child.best_cost))
    })
  }

  longer
}

// The finger may linger around its first key, as it does for a word that has no other.
fn Swipe.begin_at(self, key: Int, cost_so_far: Cost) -> Arrival {
  var total = cost_so_far + @touches[key][0], totals = List<Cost>()
  for step in leg_costs(@samples, @centers[key], @centers[key]) {
    total += step
    totals.push(total)
  }

  Arrival { key, costs: totals }
}

fn Swipe.continue_to(edit self, key: Int, previous: [Arrival]) -> Arrival {
  var best = List.filled(@samples.size, impossible)
  for origin in previous {
    if origin.key == key {
      // Another letter from the same key takes no movement, so the path says nothing about it.
      for at, cost in origin.costs { best[at] = min(best[at], cost) }
      continue
    }

    steps = @legs.get_or_insert_by(
      (origin.key, key),
      () => leg_costs(@samples, @centers[origin.key], @centers[key]),
    )
    touches = @touches[key]
    var on_the_way = impossible
    for at, cost in origin.costs {
      on_the_way = min(on_the_way + steps[at], cost)
      best[at] = min(best[at], on_the_way + touches[at])
    }
  }

  Arrival { key, costs: best }
}

// Returns the cost of the step that leads to each sample, on the way from one key to another.
fn leg_costs(samples: [Point], origin: Point, target: Point) -> List<Cost> {
  List.filled_by(samples.size, at => {
    if at == 0 { 0 } else { costs.of_step(samples[at - 1], samples[at], origin, target) }
  })
}

// Prefixes of one size may have come different distances. To compare them fairly, each is charged
// for the steps that it has left.
fn Trace.new(node: NodeId, take arrivals: List<Arrival>, best_word: Cost) -> Trace {
  var best = impossible
  for arrival in arrivals {
    for at, cost in arrival.costs {
      best = min(best, cost + (arrival.costs.size - at) * costs.usual_step)
    }
  }

  Trace { node, arrivals, outlook: best + best_word }
}

// The cost of the whole path, if the prefix's last letter is where it ends.
fn Trace.cost_of_ending(self) -> Cost {
  @arrivals.map(arrival => arrival.costs[arrival.costs.size - 1]).min()
    else panic("every letter has a key")
}

fn keep_best(edit traces: List<Trace>, width: Width) {
  if traces.size <= width { return }
  sorted.select_nth(edit traces, width, (a, b) => (a.outlook, a.node) < (b.outlook, b.node))
  traces.truncate(width)
}
