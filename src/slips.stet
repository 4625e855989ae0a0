// Follows the prefixes that were meant if some inputs were missed, extra, swapped or wrong.

import ./beam as beams { Beam, Hypothesis, Width }
import ./costs { Cost }
import ./prefix_tree { NodeId, PrefixTree }

// The highest that `max_slips` can be.
pub const slip_limit = 2

// There's a beam for each number of slips, from 0.
pub const most_beams = slip_limit + 1

// A number of slips in one word.
pub type Slips = Int where 0 <= it <= slip_limit

// What may have been meant by the inputs so far.
pub data Stage {
  // A beam for each number of slips, from 0. Their costs leave out the slips themselves.
  beams: List<Beam>,

  // What the last input cost as each letter. It's empty if nothing is being corrected.
  letter_costs: List<Cost?> = [],
}

// Whether its prefixes and letters are all in range, with costs that can't overflow.
pub spec fn Stage.is_sound(self, tree: PrefixTree, letter_count: Int) -> Bool {
  1 <= @beams.size <= most_beams
    and @beams.all(beam => beams.is_sound(beam, tree))
    and (@beams.size == 1
      or (@letter_costs.size == letter_count and beams.are_bounded(@letter_costs)))
}

pub spec fn Stage.fits_width(self, width: Int) -> Bool { @beams.all(beam => beam.size <= width) }

// The stage before any input, where the first letters may already have been missed.
pub fn start(tree: PrefixTree, letter_count: Size, max_slips: Slips, width: Width) -> Stage {
  proved require tree.fits(letter_count)

  claim result.is_sound(tree, letter_count) and result.fits_width(width)
  claim result.beams.size == max_slips + 1 and result.beams[0] == beams.start(tree)

  any_letter = List<Cost?>.filled(letter_count, 0)
  var kept: List<Beam> = [beams.start(tree)]
  for fewer in 0..max_slips {
    kept.push(beams.advance(kept[fewer], tree, any_letter, width))
  }

  // Every letter is ruled out, since the first input has none before it to be swapped with.
  Stage { beams: kept, letter_costs: List<Cost?>.filled(letter_count, none) }
}

// Adds a tap or a press. `earlier` is the stage before this one, or the start if there's none.
pub fn Stage.advance(
  self,
  earlier: Stage,
  tree: PrefixTree,
  take letter_costs: List<Cost?>,
  width: Width,
) -> Stage {
  spec letter_count = old letter_costs.size

  proved require @is_sound(tree, letter_costs.size), earlier.is_sound(tree, letter_costs.size)
  proved require @beams.size <= earlier.beams.size
  proved require tree.fits(letter_costs.size), beams.are_bounded(letter_costs)

  claim result.is_sound(tree, letter_count) and result.fits_width(width)
  claim result.beams.size == @beams.size

  // The beam with no slips owes nothing to the others.
  claim result.beams[0] == beams.advance(@beams[0], tree, old letter_costs, width)

  var kept: List<Beam> = [beams.advance(@beams[0], tree, letter_costs, width)]
  if @beams.size == 1 { return Stage { beams: kept } }

  // A tap rules out no letter, so only a press can be wrong.
  ruled_out = letter_costs.map(cost => if cost is none { some(0) } else { none })
  any_letter = List<Cost?>.filled(letter_costs.size, 0)
  for slips in 1..@beams.size {
    no_new_slip = beams.extended(@beams[slips], tree, letter_costs)
    extra = @beams[slips - 1]
    wrong = beams.extended(@beams[slips - 1], tree, ruled_out)
    half_swapped = beams.extended(earlier.beams[slips - 1], tree, letter_costs)
    swapped = beams.extended(half_swapped, tree, @letter_costs)
    missed = beams.extended(kept[slips - 1], tree, any_letter)
    kept.push(beams.pruned(merged(no_new_slip + extra + wrong + swapped + missed), tree, width))
  }

  Stage { beams: kept, letter_costs }
}

// Different slips can lead to one prefix. It gets one place in the beam, at its least cost.
fn merged(candidates: [Hypothesis]) -> List<Hypothesis> {
  claim every it in result { candidates.has(it) }

  var least = Map<NodeId, Cost>()
  for it in candidates {
    edit cost = least.get_or_insert(it.node, it.cost)
    cost = min(cost, it.cost)
  }

  least.map((node, cost) => Hypothesis { node, cost })
}

// Returns the beams that words may be taken from. It takes two inputs to allow each slip, so the
// others are only kept for later.
pub fn Stage.allowed(self, input_count: Size) -> [Beam] { @beams.first_items(input_count / 2 + 1) }
