// How much each source of a pro rata move gives.
import decimal
import ./money { Cents }

// Returns a share of the amount for each figure, or none if the figures are all zero.
//
// Shares that are each rounded to the nearest cent may not add up, and the budget has to balance.
// So the odd cents go to the largest remainders, and in a tie to the earlier figure. That's the
// same as rounding to the nearest, with half a cent going up, whenever those shares do add up.
pub fn shares(amount: Cents, figures: [Cents]) -> List<Cents>? {
  require amount >= 0, figures.all(figure => figure >= 0)
  spec total = figures.sum()

  claim (result is none) == figures.all(figure => figure == 0)

  // No cent is made or lost.
  claim if result is some(given) { given.size == figures.size and given.sum() == amount }

  // Each share is less than a cent from amount * figure / total.
  claim if result is some(given) {
    every at, figure in figures { -total < given[at] * total - amount * figure < total }
  }

  // No source gains, and rounding never overdraws one.
  claim if result is some(given) {
    every at, figure in figures { given[at] >= 0 and (given[at] <= figure or amount > total) }
  }

  split = try decimal.split_by_weights(Int(amount), figures.map(figure => Int(figure)))
  split.map(share => Cents(share))
}
