// Why a change that schedules no recheck for a payment leaves its breakdown right.
part of freshness

spec fn agree_on(a: Papers, b: Papers, funds: [Text], date: Date) -> Bool {
  every fund in funds {
    identical(entitlement.holders(a, fund, date), entitlement.holders(b, fund, date))
      and every owner: Text? {
        entitlement.residence(a, fund, owner, date) == entitlement.residence(b, fund, owner, date)
      }
  }
}

proof fn still_receives(a: Papers, b: Papers, dividend: Dividend, funds: [Text], amount: Amount) {
  require agree_on(a, b, funds, dividend.date) and entitlement.receives(a, dividend, funds, amount)
  claim entitlement.receives(b, dividend, funds, amount)
  decreases funds.size

  if funds.size > 1 {
    above = funds[..funds.size - 1]
    prove every whole: Amount {
      if entitlement.receives(a, dividend, above, whole) {
        entitlement.receives(b, dividend, above, whole)
      }
    } by {
      still_receives(a, b, dividend, above, whole)
    }
  }
}

proof fn still_justified(a: Papers, b: Papers, table: Rates, dividend: Dividend, line: Line) {
  require agree_on(a, b, line.branch, dividend.date)
    and entitlement.is_justified(a, table, dividend, line)
  claim entitlement.is_justified(b, table, dividend, line)

  prove entitlement.is_branch(b, dividend.fund, line.branch, dividend.date)
  prove entitlement.is_right(b, table, line, dividend.date)
  prove every whole: Amount {
    if entitlement.receives(a, dividend, line.branch, whole) {
      entitlement.receives(b, dividend, line.branch, whole)
    }
  } by {
    still_receives(a, b, dividend, line.branch, whole)
  }
}

proof fn still_a_breakdown(a: Papers, b: Papers, table: Rates, dividend: Dividend, lines: [Line]) {
  require every line in lines { agree_on(a, b, line.branch, dividend.date) }
  require entitlement.is_breakdown(a, table, dividend, lines)
  claim entitlement.is_breakdown(b, table, dividend, lines)

  prove every line in lines { entitlement.is_justified(b, table, dividend, line) } by {
    still_justified(a, b, table, dividend, line)
  }
}

spec fn is_spared(before: State, after: State, paid: Payment) -> Bool {
  paid.voided is none
    and not (new_recheck(before, after) is some(recheck) and is_for(recheck, paid))
}

proof fn same_papers(before: State, after: State, paid: Payment, fund: Text) {
  require schedules_for_papers(before, after)
    and is_spared(before, after, paid)
    and paid.funds.has(fund)
  claim agree_on(before.papers, after.papers, [fund], paid.dividend.date)

  entitlement.same_latest(before.papers, after.papers, fund, :holders, paid.dividend.date)
  prove every owner: Text? {
    entitlement.residence(before.papers, fund, owner, paid.dividend.date)
      == entitlement.residence(after.papers, fund, owner, paid.dividend.date)
  } by {
    entitlement.same_latest(
      before.papers,
      after.papers,
      fund,
      :residence(owner),
      paid.dividend.date,
    )
  }
}

proof fn still_current(before: State, after: State, paid: Payment, lines: [Line]) {
  require schedules_for_papers(before, after) and schedules_for_rates(before, after)
  require is_spared(before, after, paid) and has_all_funds(paid.funds, lines)
  require is_current(before.papers, before.rates, paid, lines)
  claim is_current(after.papers, after.rates, paid, lines)

  prove every line in lines {
    every fund in line.branch {
      agree_on(before.papers, after.papers, [fund], paid.dividend.date)
    }
  } by {
    same_papers(before, after, paid, fund)
  }

  prove every table: Rates {
    if rates.applies(before.rates, paid.country, paid.dividend.date, table)
        and entitlement.is_breakdown(before.papers, table, paid.dividend, lines) {
      rates.applies(after.rates, paid.country, paid.dividend.date, table)
        and entitlement.is_breakdown(after.papers, table, paid.dividend, lines)
    }
  } by {
    still_a_breakdown(before.papers, after.papers, table, paid.dividend, lines)
  }
}

proof fn payment_stays_fresh(before: State, after: State, reference: Text) {
  require is_fresh_or_pending(before, reference)
  require is_safe_change(before, after) and no_recheck_ends_early(before, after)
  claim is_fresh_or_pending(after, reference)

  if not is_newly_worked_out(after, reference)
      and after.payments.row(reference)?.voided is none
      and before.payments.row(reference) is some(paid)
      and before.saved_lines(reference) is some(lines) {
    // Otherwise it has a recheck pending, which is an old one that can't have ended or the new one.
    if not is_pending(before.rechecks, paid) and is_spared(before, after, paid) {
      still_current(before, after, paid, lines)
    }
  }
}
