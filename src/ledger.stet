// Someone who books a payment's first breakdown and then each correction has its current one. Only
// claims use these. `State.rules` has every change meet `is_safe_change`.
part proofs/ledger

import ./breakdown { Line }
import ./correction { Correction }
import ./entitlement
import ./packing { unpacked }
import ./state { State }

// What's booked at the end of one branch, for one owner or for none.
pub spec fn gross_for(lines: [Line], branch: [Text], owner: Text?) -> Int {
  lines.sum(line => if line.branch == branch and line.owner == owner { line.gross } else { 0 })
}

pub spec fn tax_for(lines: [Line], branch: [Text], owner: Text?) -> Int {
  lines.sum(line => if line.branch == branch and line.owner == owner { line.tax } else { 0 })
}

// What passes through a fund, on all its branches.
pub spec fn gross_through(lines: [Line], fund: Str) -> Int {
  lines.sum(line => if line.branch.has(fund) { line.gross } else { 0 })
}

pub spec fn tax_through(lines: [Line], fund: Str) -> Int {
  lines.sum(line => if line.branch.has(fund) { line.tax } else { 0 })
}

pub spec fn net_through(lines: [Line], fund: Str) -> Int {
  gross_through(lines, fund) - tax_through(lines, fund)
}

// It cancels only lines of `was`, and issues only lines of `now`. That takes each owner's gross
// amount and tax, on each branch, from what they were to what they are now.
pub spec fn corrects(canceled: [Line], issued: [Line], was: [Line], now: [Line]) -> Bool {
  opaque
  (every line in canceled { was.has(line) })
    and (every line in issued { now.has(line) })
    and every branch: List<Text> {
      every owner: Text? {
        gross_for(was, branch, owner)
              - gross_for(canceled, branch, owner)
              + gross_for(issued, branch, owner)
            == gross_for(now, branch, owner)
          and tax_for(was, branch, owner)
              - tax_for(canceled, branch, owner)
              + tax_for(issued, branch, owner)
            == tax_for(now, branch, owner)
      }
    }
}

pub spec fn has_no_repeats(state: State) -> Bool {
  every reference: Text {
    if state.saved_lines(reference) is some(lines) { entitlement.has_no_repeats(lines) }
  }
}

pub proof fn new_state_has_no_repeats() { claim has_no_repeats(State {}) }

spec fn added(before: State, after: State, id: Text) -> Correction? {
  if before.corrections.row(id) is none { after.corrections.row(id) } else { none }
}

// Each new correction is the only one for its payment, and has all that this change moves.
spec fn corrections_are_exact(before: State, after: State) -> Bool {
  every id: Text {
    if added(before, after, id) is some(made) {
      before.saved_lines(made.payment) is some(was)
        and after.saved_lines(made.payment) is some(now)
        and corrects(unpacked(made.canceled), unpacked(made.issued), was, now)
        and every other: Text {
          if added(before, after, other)?.payment == some(made.payment) { other == id }
        }
    }
  }
}

spec fn money_moves_by_correction(before: State, after: State) -> Bool {
  every reference: Text {
    if before.saved_lines(reference) is some(was) {
      after.saved_lines(reference) is some(now)
        and (identical(was, now)
          or corrects([], [], was, now)
          or any id: Text { added(before, after, id)?.payment == some(reference) })
    }
  }
}

pub spec fn is_safe_change(before: State, after: State) -> Bool {
  has_no_repeats(after)
    and corrections_are_exact(before, after)
    and money_moves_by_correction(before, after)
}
