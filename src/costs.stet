// The scoring model.
//
// A cost says how unlikely something is. It's a negative natural logarithm in thousandths, so costs
// add up where probabilities would multiply. They're integers so that a total doesn't depend on the
// order of its terms, and ties are exact.

import ./layout { Key, Point }

pub type Cost = Int

// The cost of being e times less likely.
pub const unit = 1000.0

// A word that's only been started has to be about 55 times as heavy to beat a finished one.
pub const completion: Cost = 4000

// The standard deviation of a person's aim, as a share of the key's width or height.
const aim_spread = 0.4

// People sometimes aim at the wrong key altogether, so beyond about two keys a miss costs no more.
const wrong_key: Cost = 10_000

// The cost of touching `point` when `key` was meant.
pub fn of_touch(key: Key, point: Point) -> Cost {
  (across, down) = key.miss(point)
  at_most((across * across + down * down) / (2.0 * aim_spread * aim_spread), wrong_key)
}

// The cost of a word, next to the heaviest one in its vocabulary.
pub fn of_weight(weight: F64, heaviest: F64) -> Cost {
  // Their ratio could overflow, so the logarithms are taken first.
  ((heaviest.ln() - weight.ln()) * unit).round().to_int()
    else panic("weights are finite and above 0")
}

// The limit also stands for a distance that was too large to work out.
fn at_most(logarithm: F64, limit: Cost) -> Cost {
  (logarithm * unit).round().to_int(0, limit) else limit
}
