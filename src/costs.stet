// The scoring model.
//
// A cost says how unlikely something is. It's a negative natural logarithm in thousandths, so costs
// add up where probabilities would multiply. They're integers so that a total doesn't depend on the
// order of its terms, and ties are exact.

import vectors { vec2 }
import ./layout { Key, Point }

pub type Cost = Int

// The cost of being e times less likely.
pub const unit = 1000.0

// A word that's only been started has to be about 55 times as heavy to beat a finished one.
pub const completion: Cost = 4000

// What each missed, extra, swapped or wrong input costs.
pub const slip: Cost = 7000

// No letter adds more than this to a prefix's cost. It's there so that sums fit.
pub const most_per_letter: Cost = 1 << 24

// The standard deviation of a person's aim, as a share of the key's width or height.
const aim_spread = 0.4

// People sometimes aim at the wrong key altogether, so beyond about two keys a miss costs no more.
pub const wrong_key: Cost = 10_000

// The cost of touching `point` when `key` was meant.
pub fn of_touch(key: Key, point: Point) -> Cost {
  claim 0 <= result <= wrong_key

  (across, down) = key.miss(point)
  at_most((across * across + down * down) / (2.0 * aim_spread * aim_spread), wrong_key)
}

// The standard deviation of a swipe's distance from the straight line between two keys, in keys.
const path_spread = 0.7

// What it costs, as a natural logarithm, to travel one key at right angles to that line.
const detour = 3.0

// What it usually costs, as a natural logarithm, to travel one key. If this is much too high, the
// beam fills with prefixes that leap to the end of the path.
const usual_travel = 0.8

// What the part of a swipe that hasn't been matched yet is expected to cost. `length` is in keys.
pub fn of_rest(length: F64) -> Cost {
  claim 0 <= result <= most_per_letter

  at_most(length * usual_travel, most_per_letter)
}

pub const worst_step: Cost = 10_000

// The cost of a swipe's step from `start` to `end`, on the way from one key's center to another's.
// All four are measured in keys.
pub fn of_step(start: Point, end: Point, origin: Point, target: Point) -> Cost {
  claim 0 <= result <= worst_step

  step = vec2(end.x - start.x, end.y - start.y)
  leg = vec2(target.x - origin.x, target.y - origin.y)
  heading = leg.normalize_or_zero()
  position = vec2(end.x - origin.x, end.y - origin.y)
  progress = max(0.0, min(position.dot(heading), leg.length()))
  stray = (position - heading.scale(progress)).length_squared() / (2.0 * path_spread * path_spread)
  wasted = max(step.length() - step.dot(heading), 0.0)
  at_most(step.length() * stray + detour * wasted, worst_step)
}

// The largest float is under e^1455 times the smallest.
const rarest_word: Cost = 1_455_000

pub type WordCost = Cost where 0 <= it <= rarest_word

// The cost of a word, next to the heaviest one in its vocabulary.
pub fn of_weight(weight: F64, heaviest: F64) -> WordCost {
  // Their ratio could overflow, so the logarithms are taken first.
  ((heaviest.ln() - weight.ln()) * unit).round().to_int(0, rarest_word)
    else panic("weights are finite, above 0 and at most the heaviest")
}

// What a caller is shown: a natural logarithm, where higher is better.
pub fn score(cost: Cost) -> F64 {
  require cost >= 0

  F64(-cost) / unit
}

pub proof fn cheaper_scores_higher(cheaper: Cost, dearer: Cost) {
  require 0 <= cheaper <= dearer

  claim 0.0 >= score(cheaper) >= score(dearer)
}

// How far a word may score below the best one, in the same unit as scores.
pub type Margin = F64 where it.is_finite() and it >= 0.0

// A margin that's too large for a cost is wider than any gap between two of them.
pub fn of_margin(margin: Margin) -> Cost {
  claim result >= 0

  at_most(margin, Int.max_value())
}

// The limit also stands for a distance that was too large to work out.
fn at_most(logarithm: F64, limit: Cost) -> Cost {
  require limit >= 0

  claim 0 <= result <= limit

  (logarithm * unit).round().to_int(0, limit) else limit
}
