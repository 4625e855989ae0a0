// The scoring model.
//
// A cost says how unlikely something is. It's a negative natural logarithm in thousandths, so costs
// add up where probabilities would multiply. They're integers so that a total doesn't depend on the
// order of its terms, and ties are exact.

pub type Cost = Int

// The cost of being e times less likely.
pub const unit = 1000.0

// A word that's only been started has to be about 55 times as heavy to beat a finished one.
pub const completion: Cost = 4000

// The cost of a word, next to the heaviest one in its vocabulary.
pub fn of_weight(weight: F64, heaviest: F64) -> Cost {
  // Their ratio could overflow, so the logarithms are taken first.
  ((heaviest.ln() - weight.ln()) * unit).round().to_int()
    else panic("weights are finite and above 0")
}
