// Finds the prefixes whose keys a swipe passes in order.
//
// Each letter is matched with one sample of the path: the first letter with the first sample, the
// last with the last, and the others in order between them. A letter costs what a tap at its sample
// would. Each step between two letters costs more as it strays from the line between their keys.

import ./alphabet { Alphabet }
import ./beam as beams { Hypothesis, Width }
import ./costs { Cost, WordCost }
import ./layout { Key, Point }
import ./prefix_tree { NodeId, PrefixTree }
import ./stroke { Scale }

// More than any real cost, with room for others to be added.
const impossible: Cost = 1 << 61

// `costs[i]` is the cheapest way to follow the path as far as sample i, and match `key` there.
type Arrival { key: Int, costs: List<Cost> }

// A prefix that's being traced, with an arrival for each key that has its last letter.
type Trace { node: NodeId, arrivals: List<Arrival>, outlook: Cost }

// Scores one swipe against the keys.
pub type Swipe {
  samples: List<Point>,  // These and the centers are measured in keys.
  centers: List<Point>,
  touches: List<List<Cost>>,  // For each key, the cost of matching it at each sample.
  rests: List<Cost>,  // For each sample, what the path after it is expected to cost.
  legs: Map<(Int, Int), List<Cost>> = Map(),  // For two keys, the cost of each step between them.
}
  claim 1 <= @samples.size <= stroke.most_samples
  claim @touches.size == @centers.size
  claim every row in @touches { is_row(row, @samples.size, costs.wrong_key) }
  claim is_row(@rests, @samples.size, costs.most_per_letter)
  claim every _, row in @legs { is_row(row, @samples.size, costs.worst_step) }

// Whether there's a cost for each sample, and none is over the limit.
spec fn is_row(row: [Cost], sample_count: Int, limit: Int) -> Bool {
  row.size == sample_count and every cost in row { 0 <= cost <= limit }
}

spec fn Arrival.fits(self, key_count: Int, sample_count: Int, limit: Int) -> Bool {
  0 <= @key < key_count and is_row(@costs, sample_count, limit)
}

spec fn Trace.fits(self, key_count: Int, sample_count: Int) -> Bool {
  @arrivals.size > 0 and every arrival in @arrivals {
    arrival.fits(key_count, sample_count, beams.cost_limit(@node))
  }
}

spec fn Swipe.can_follow(self, traces: [Trace], tree: PrefixTree) -> Bool {
  every trace in traces {
    Int(trace.node) < tree.nodes.size and trace.fits(@centers.size, @samples.size)
  }
}

pub fn Swipe.new(samples: [Point], keys: [Key], scale: Scale) -> Swipe {
  proved require 1 <= samples.size <= stroke.most_samples

  claim result.centers.size == keys.size

  path = samples.map(sample => scale.in_keys(sample))
  Swipe {
    rests: rest_costs(path),
    samples: path,
    centers: keys.map(key => scale.in_keys(key.center)),
    touches: keys.map(key => samples.map(sample => costs.of_touch(key, sample))),
  }
}

// Extends each hypothesis by the one or more letters that the swipe may stand for.
pub fn Swipe.advance(
  edit self,
  beam: [Hypothesis],
  tree: PrefixTree,
  alphabet: Alphabet,
  width: Width,
) -> List<Hypothesis> {
  proved require beams.is_sound(beam, tree)
  proved require tree.fits(alphabet.keys.size), alphabet.fits(@centers.size)

  claim result.size <= width
  claim beams.is_sound(result, tree)

  // The width holds on the way too, each time that prefixes are given another letter.
  claim before Swipe.extend(traces: kept) { kept.size <= width }

  var traces = List<Trace>()
  for parent in beam {
    invariant @can_follow(traces, tree)

    children = tree.nodes[parent.node].children
    for at in children.start..children.end {
      child = tree.nodes[at]
      arrivals = alphabet.keys[child.letter].map(key => @begin_at(key, parent.cost))
      traces.push(Trace(NodeId(at), arrivals, child.best_cost, @rests))
    }
  }

  // After an earlier swipe, a prefix can be reached from several shorter ones. It gets one place in
  // the beam, at its least cost.
  var ended = Map<NodeId, Cost>()
  while not traces.is_empty() {
    invariant @can_follow(traces, tree)
    invariant every node, cost in ended {
      Int(node) < tree.nodes.size and 0 <= cost <= beams.cost_limit(node)
    }

    if traces.size > width {
      traces = beams.best_of(traces, width, (a, b) => (a.outlook, a.node) < (b.outlook, b.node))
    }

    for trace in traces {
      ended[trace.node] = min(trace.cost_of_ending(), ended.get(trace.node) else impossible)
    }

    traces = @extend(traces, tree, alphabet)
  }

  // Unfinished prefixes are only of use if more input follows, so they mustn't fill the beam.
  candidates = ended.map((node, cost) => Hypothesis { node, cost })
  beams.pruned(candidates, tree, width, favorite: beams.best_finished(candidates, tree))
}

// Follows each trace by one more letter.
fn Swipe.extend(edit self, traces: [Trace], tree: PrefixTree, alphabet: Alphabet) -> List<Trace> {
  proved require @can_follow(traces, tree)
  proved require tree.fits(alphabet.keys.size), alphabet.fits(@centers.size)

  claim @can_follow(result, tree)

  var longer = List<Trace>()
  for trace in traces {
    invariant @can_follow(longer, tree)

    children = tree.nodes[trace.node].children
    for at in children.start..children.end {
      child = tree.nodes[at]
      longer.push(@follow(trace, NodeId(at), alphabet.keys[child.letter], child.best_cost))
    }
  }

  longer
}

// Follows a trace to one of its children, whose letter is on `keys`.
fn Swipe.follow(edit self, trace: Trace, child: NodeId, keys: [Int], best_word: WordCost) -> Trace {
  proved require trace.fits(@centers.size, @samples.size), trace.node < child
  proved require keys.size > 0, keys.all(key => 0 <= key < @centers.size)

  claim result.node == child and result.fits(@centers.size, @samples.size)

  Trace(child, keys.map(key => @continue_to(key, trace)), best_word, @rests)
}

// The finger may linger around its first key, as it does for a word that has no other.
fn Swipe.begin_at(self, key: Int, cost_so_far: Cost) -> Arrival {
  proved require 0 <= key < @centers.size, 0 <= cost_so_far <= impossible

  claim result.fits(@centers.size, @samples.size, cost_so_far + costs.most_per_letter)

  var total = cost_so_far + @touches[key][0], totals = List<Cost>()
  for at, step in leg_costs(@samples, @centers[key], @centers[key]) {
    invariant 0 <= total <= cost_so_far + costs.wrong_key + at * costs.worst_step

    total += step
    totals.push(total)
  }

  Arrival { key, costs: totals }
}

fn Swipe.continue_to(edit self, key: Int, previous: Trace) -> Arrival {
  spec limit = beams.cost_limit(previous.node)

  proved require 0 <= key < @centers.size, previous.arrivals.size > 0
  proved require every arrival in previous.arrivals {
    arrival.fits(@centers.size, @samples.size, limit)
  }

  claim result.fits(@centers.size, @samples.size, limit + costs.most_per_letter)

  var best = List.filled(@samples.size, impossible)
  for origin in previous.arrivals {
    if origin.key == key {
      // Another letter from the same key takes no movement, so the path says nothing about it.
      for at, cost in origin.costs { best[at] = min(best[at], cost) }

      continue
    }

    steps = @legs.get_or_insert_by(
      (origin.key, key),
      () => leg_costs(@samples, @centers[origin.key], @centers[key]),
    )
    touches = @touches[key]
    var on_the_way = impossible
    for at, cost in origin.costs {
      invariant 0 <= on_the_way <= impossible and is_row(best, @samples.size, impossible)
      invariant every earlier in 0..at { best[earlier] <= limit + costs.wrong_key }

      on_the_way = min(on_the_way + steps[at], cost)
      best[at] = min(best[at], on_the_way + touches[at])
    }
  }

  Arrival { key, costs: best }
}

// Returns the cost of the step that leads to each sample, on the way from one key to another.
fn leg_costs(samples: [Point], origin: Point, target: Point) -> List<Cost> {
  claim is_row(result, samples.size, costs.worst_step)

  List.filled_by(samples.size, at => {
    if at == 0 { 0 } else { costs.of_step(samples[at - 1], samples[at], origin, target) }
  })
}

// These go by length and not by samples, since a slow swipe can have twice as many as a quick one.
fn rest_costs(samples: [Point]) -> List<Cost> {
  claim is_row(result, samples.size, costs.most_per_letter)

  var rests = List.filled(samples.size, 0), length = 0.0
  for at in reverse 1..samples.size {
    length += samples[at - 1].distance_to(samples[at])
    rests[at - 1] = costs.of_rest(length)
  }

  rests
}

// Prefixes of one size may have come different distances. To compare them fairly, each is charged
// for the rest of the path.
fn Trace.new(
  node: NodeId,
  take arrivals: List<Arrival>,
  best_word: WordCost,
  rests: [Cost],
) -> Trace {
  proved require every arrival in arrivals { is_row(arrival.costs, rests.size, impossible) }
  proved require is_row(rests, rests.size, costs.most_per_letter)

  claim result.node == node and identical(result.arrivals, old arrivals)

  var best = impossible
  for arrival in arrivals {
    for at, cost in arrival.costs { best = min(best, cost + rests[at]) }
  }

  Trace { node, arrivals, outlook: best + best_word }
}

// The cost of the whole path, if the prefix's last letter is where it ends.
fn Trace.cost_of_ending(self) -> Cost {
  proved require @arrivals.size > 0
  proved require every arrival in @arrivals {
    arrival.costs.size > 0 and is_row(arrival.costs, arrival.costs.size, beams.cost_limit(@node))
  }

  claim 0 <= result <= beams.cost_limit(@node)

  @arrivals.map(arrival => arrival.costs[arrival.costs.size - 1]).min() else never
}
