// An ownership statement says whom a fund holds its units for.
import json { Json }
import ./terms { Code }

pub const max_holders = 20_000

pub type Units = Int where 1 <= it <= 1_000_000_000_000_000
pub data Holding is Json { code: Code, units: Units }

// `funds` are other funds, by the bank's codes, and `owners` are individuals, by this fund's own.
// Each list is sorted by code, so the order in which it was sent doesn't affect rounding. Units
// that neither accounts for have no known owner.
pub data Statement is Json { total_units: Units, funds: List<Holding>, owners: List<Holding> }
  where funds.sum(holding => i128(holding.units)) + owners.sum(holding => i128(holding.units))
    <= total_units

pub type Fault = too_many_holders | listed_twice | over_total

pub fn Statement.new(total_units: Units, funds: [Holding], owners: [Holding]) -> Statement {
  claim if succeeds { result.lists_each_once() }

  if funds.size + owners.size > max_holders { fail Fault.too_many_holders }
  if units_in(funds) + units_in(owners) > total_units { fail Fault.over_total }
  Statement { total_units, funds: in_order(funds), owners: in_order(owners) }
}

pub fn Statement.lists_each_once(self) -> Bool { are_in_order(@funds) and are_in_order(@owners) }

fn are_in_order(holdings: [Holding]) -> Bool {
  every i in 1..holdings.size { holdings[i - 1].code < holdings[i].code }
}

pub fn Statement.unallocated_units(self) -> Int {
  Int(@total_units - units_in(@funds) - units_in(@owners))
}

fn units_in(holdings: [Holding]) -> i128 { holdings.sum(holding => i128(holding.units)) }

fn in_order(holdings: [Holding]) -> List<Holding> {
  sorted = holdings.sorted_by(holding => holding.code[..])
  for i in 1..sorted.size {
    if sorted[i - 1].code == sorted[i].code { fail Fault.listed_twice }
  }

  sorted
}
