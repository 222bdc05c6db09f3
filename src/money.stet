// Amounts are whole numbers of a currency's minor unit, such as cents.
import ./rates { Percent }

// The limit keeps an amount exact in a client that reads JSON numbers as floats.
pub type Amount = Int where 0 <= it <= 1_000_000_000_000_000

type Minor = Decimal(0)

// Each share is rounded down, and what's left goes to those that lost the most by that.
pub fn split(amount: Amount, weights: [Int]) -> List<Amount> {
  claim result.size == weights.size and result.sum() == amount

  // Nobody's share is a whole minor unit away from their exact one.
  claim every i in 0..weights.size {
    (result[i] - 1) * weights.sum() < amount * weights[i] < (result[i] + 1) * weights.sum()
  }

  shares = Minor.units(amount).split_by_weights(weights) else panic("some weight is positive")
  shares.map(share => share.units)
}

// A half of a minor unit is rounded up.
pub fn tax_on(gross: Amount, percent: Percent) -> Amount {
  claim (2 * result - 1) * 1_000_000 <= 2 * gross * percent.units < (2 * result + 1) * 1_000_000

  gross.mul_div(percent.units, 1_000_000, :half_up) else panic("a rate is at most 100%")
}

expect split(100, [1, 1, 1]) == [34, 33, 33]
expect split(10, [1, 2, 0]) == [3, 7, 0]

test tax_on {
  10_000, 26.375             => 2_638
  10, 15                     => 2
  1, 30                      => 0
  1_000_000_000_000_000, 100 => 1_000_000_000_000_000
}
