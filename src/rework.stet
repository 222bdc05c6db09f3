// Works a payment out again for today's papers and rates, and corrects it if its money has moved.
import server/saved_state { Tx }
import ./correction { Correction }
import ./payment { Payment, Worked }
import ./pending
import ./rates
import ./state { State }

pub fn bring_up_to_date(edit state: State, edit tx: Tx, reference: Str) {
  // The saved lines add up, whether or not they were replaced.
  claim state.breakdowns.row(reference) is some(saved)
    and state.payments.row(reference) is some(now)
    and saved.sum(line => line.tax + line.net()) == now.dividend.gross
    and saved.sum(line => line.tax) == now.tax

  paid = state.payments.get(reference) else panic("no payment is removed")
  in_force = rates.rates_on(state.rates, paid.country, paid.dividend.date)
    else panic("it had a rate table, and none is removed")
  Worked { lines, tax, funds } = take Worked(state.papers, in_force, paid.dividend)
  reworked = Payment { ..paid, tax, funds, revision: state.revision }
  was = state.packed_lines(reference)
  if lines != was {
    (canceled, issued) = correction.between(was, lines)
    if not (canceled.is_empty() and issued.is_empty()) {
      causes = pending.causes_between(state.rechecks, paid, reworked)
      made = Correction { payment: reference, at: tx.now, causes, canceled, issued }
      state.corrections.insert(tx.new_id(), made)
    }

    state.breakdowns.put(reference, lines)
  }

  state.payments.put(reference, reworked)
}
