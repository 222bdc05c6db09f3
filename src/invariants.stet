// The rules that every change has to pass, whichever route or job made it. The routes refuse a bad
// request themselves, so these are for the day that one has a bug. Nothing is saved then.
// A `keeps_rule` is also proved of every route and job.
import time
import server/saved_state { Tx }
import ./circles
import ./paper { Kind, Paper, Signature }
import ./payment { Payment }
import ./rates { days_of }
import ./recheck { Place, Recheck, Sweep }
import ./state { State, admin_role }

pub fn guard(before: State, after: State, edit tx: Tx) {
  // A new table won't compile until it's listed here. Give it a rule below.
  State {
    funds: _,
    positions: _,
    rates: _,
    papers: _,
    payments: _,
    breakdowns: _,
    corrections: _,
    rechecks: _,
    revision: _,
    filings: _,
    entries: _,
    reported: _,
  } = after

  guard_registers(before, after, edit tx)
  guard_papers(before, after, edit tx)
  guard_payments(before, after, edit tx)
  guard_voiding(before, after, edit tx)
  guard_rechecks(before, after, edit tx)
  guard_corrections(before, after, edit tx)
  guard_filings(before, after, edit tx)

  revision_rises = after.revision >= before.revision
  kept_revision_rises = tx.keeps_rule("the revision never goes back", revision_rises)
  proved require kept_revision_rises
}

fn guard_registers(before: State, after: State, edit tx: Tx) {
  State { funds, positions, rates, .. } = after

  funds_by_admin =
    funds.all_changes(before.funds, (_, was, _) => { was is none and tx.role >= admin_role })
  kept_funds_by_admin = tx.keeps_rule("an admin registers a fund, and it stays", funds_by_admin)
  proved require kept_funds_by_admin

  // So nobody can submit a paper for a fund, and then review it for the bank.
  positions_by_admin = positions.all_changes(before.positions, (id, was, _) => {
    was is none and tx.role >= admin_role and id != tx.user_id
  })

  tx.guard_rule("an admin gives someone else a position, and it stays", positions_by_admin)

  rates_by_admin =
    rates.all_changes(before.rates, (_, _, now) => now is not none and tx.role >= admin_role)
  kept_rates_by_admin =
    tx.keeps_rule("only an admin sets rates, and no table is removed", rates_by_admin)
  proved require kept_rates_by_admin
}

fn guard_papers(before: State, after: State, edit tx: Tx) {
  papers = after.papers

  own_papers = papers.all_changes(before.papers, (_, was, now) => match (was, now) {
    (none, some(paper)) =>
      paper.submitted.by == tx.user_id and before.is_agent(tx.user_id, paper.fund)
    else => true
  })

  tx.guard_rule("only a fund's agent submits its papers", own_papers)

  within_quota = papers.all_changes(before.papers, (_, was, now) => match (was, now) {
    (none, some(paper)) =>
      paper.content is :certificate(_) or holders_that_day(after, paper) <= 250_000
    else => true
  })

  tx.guard_rule("a fund's statements list at most 250,000 holders a day", within_quota)

  papers_stay = papers.all_changes(before.papers, (_, was, now) => match (was, now) {
    (some(first), some(second)) => first.fund == second.fund
      and first.period == second.period
      and first.content == second.content
      and first.submitted == second.submitted
    else => was is none
  })

  kept_papers_stay = tx.keeps_rule("what was submitted never changes", papers_stay)
  proved require kept_papers_stay

  own_signatures = papers.all_changes(before.papers, (_, was, now) => {
    may_sign(before, tx.user_id, was?.validated, now?.validated)
      and may_sign(before, tx.user_id, was?.approved, now?.approved)
      and may_sign(before, tx.user_id, was?.rejected?.signature(), now?.rejected?.signature())
  })

  tx.guard_rule("only an analyst signs, in their own name", own_signatures)

  signatures_stay = papers.all_changes(before.papers, (_, was, now) => {
    (was?.validated is none or was?.validated == now?.validated)
      and (was?.approved is none or was?.approved == now?.approved)
  })

  kept_signatures_stay = tx.keeps_rule("a signature is never changed or removed", signatures_stay)
  proved require kept_signatures_stay

  rejections_stay = papers.all_changes(before.papers, (_, was, _) => was?.rejected is none)
  kept_rejections_stay =
    tx.keeps_rule("a paper that was returned or revoked is final", rejections_stay)
  proved require kept_rejections_stay

  no_circles = papers.all_changes(before.papers, (_, _, now) => {
    if now is some(paper) and paper.status() is :approved {
      circles.find(papers, paper) is none
    } else {
      true
    }
  })

  tx.guard_rule("a circular statement isn't approved", no_circles)
}

// This counts from the fund's statements themselves, and not from the total that the route reads.
fn holders_that_day(state: State, paper: Paper) -> Int {
  key = (paper.fund, Kind.statement.name, time.date(paper.submitted.at))
  state.papers.all_with_key(it => it.submitted, key).values().sum(sent => {
    :statement(listed) = sent.content else panic("it was found as a statement")
    listed.funds.size + listed.owners.size
  })
}

// Whether this user may change one of a review's signatures from `was` to `now`.
fn may_sign(state: State, user_id: Str, was: Signature?, now: Signature?) -> Bool {
  was == now or (now?.by == user_id and state.is_analyst(user_id))
}

fn guard_payments(before: State, after: State, edit tx: Tx) {
  State { payments, breakdowns, .. } = after

  recorded_by_analyst = payments.all_changes(before.payments, (_, was, now) => {
    was is not none or (now?.recorded.by == tx.user_id and before.is_analyst(tx.user_id))
  })

  tx.guard_rule("only an analyst records a payment, in their own name", recorded_by_analyst)

  payments_stay = payments.all_changes(before.payments, (_, was, now) => match (was, now) {
    (none, some(paid)) => paid.first_tax == paid.tax
    (some(first), some(second)) => first.dividend == second.dividend
      and first.country == second.country
      and first.currency == second.currency
      and first.recorded == second.recorded
      and first.first_tax == second.first_tax
    (_, none) => false
  })

  kept_payments_stay = tx.keeps_rule("a payment stays, and its terms never change", payments_stay)
  proved require kept_payments_stay

  all_add_up = breakdowns.all_changes(
    before.breakdowns,
    (reference, _, _) => adds_up(after, reference),
  )
    and payments.all_changes(
      before.payments,
      (reference, was, now) => was?.tax == now?.tax or adds_up(after, reference),
    )
  kept_all_add_up = tx.keeps_rule("tax and net amounts add up to the dividend", all_add_up)
  proved require kept_all_add_up
}

fn adds_up(state: State, reference: Str) -> Bool {
  paid = state.payments.get(reference) else return false
  lines = state.breakdowns.get(reference) else return false
  lines.sum(line => line.tax + line.net()) == paid.dividend.gross
    and lines.sum(line => line.tax) == paid.tax
}

fn guard_voiding(before: State, after: State, edit tx: Tx) {
  State { payments, breakdowns, corrections, .. } = after

  by_second_analyst = payments.all_changes(before.payments, (_, _, now) => {
    voided = now?.voided else return true
    voided.by == tx.user_id and before.is_analyst(tx.user_id) and now?.recorded.by != tx.user_id
  })

  tx.guard_rule("only a second analyst voids a payment, in their own name", by_second_analyst)

  // This covers the change that voids it too, so it's left as it then stood.
  void_payments_stay = payments.all_changes(before.payments, (_, was, now) => match (was, now) {
    (some(first), some(second)) => first.voided is none
      and (second.voided is none or first == Payment { ..second, voided: none })
    else => was?.voided is none and now?.voided is none
  })
    and breakdowns.all_changes(before.breakdowns, (reference, _, _) => {
      payments.get(reference)?.voided is none
    })
    and corrections.all_changes(before.corrections, (_, _, now) => {
      made = now else return true
      payments.get(made.payment)?.voided is none
    })

  kept_void_payments_stay = tx.keeps_rule("a void payment never changes", void_payments_stay)
  proved require kept_void_payments_stay
}

// Together these mean that a recheck stays until it has reached every payment that it's for.
fn guard_rechecks(before: State, after: State, edit tx: Tx) {
  State { papers, rates, payments, rechecks, revision, .. } = after

  // Only a recheck that's newer than every payment reaches them all.
  new = if revision > before.revision { rechecks.get(revision) } else { none }
  papers_are_covered = papers.all_changes(before.papers, (_, _, now) => {
    paper = now else return true
    paper.approved is none
      or (new is some(made)
        and made.cause is :paper(cause)
        and cause.fund == paper.fund
        and made.period == paper.period)
  })

  rates_are_covered = rates.all_changes(before.rates, ((country, from), _, _) => {
    new is some(made)
      and made.cause is :rates(cause)
      and cause.country == country
      and made.period == days_of(rates, country, from)
  })

  is_scheduled = papers_are_covered and rates_are_covered
  kept_is_scheduled = tx.keeps_rule("a change to the evidence schedules a recheck", is_scheduled)
  proved require kept_is_scheduled

  // So a payment that lands behind a recheck's place doesn't need it. A void one never does.
  saved_as_current = payments.all_changes(before.payments, (_, _, now) => {
    now?.revision == revision or now?.voided is not none
  })

  kept_saved_as_current =
    tx.keeps_rule("a payment is saved with the latest revision", saved_as_current)
  proved require kept_saved_as_current

  none_is_skipped = rechecks.all_changes(before.rechecks, (key, was, now) => {
    earlier = was else return now?.stage is some(:scheduled)
    keeps_its_task(revision, key, earlier, now)
      and (earlier.is_finished()
        or is_swept_by_another(before, after, key, earlier)
        or passed_only_current(after, key, earlier, now))
  })

  tx.guard_rule("a recheck passes no payment that still needs it", none_is_skipped)
}

fn has_finished(recheck: Recheck?) -> Bool { recheck?.is_finished() else true }

// It may take on more than its own payments, but then has to begin again.
fn keeps_its_task(latest: Int, revision: Int, was: Recheck, now: Recheck?) -> Bool {
  kept = now else return true
  kept.cause == was.cause and kept.period == was.period and match (was.stage, kept.stage) {
    (:sweeping(earlier, _), :sweeping(sweep, _)) if sweep == earlier => true
    (_, :sweeping(sweep, done)) =>
      done is none and sweep.period.includes(kept.period) and revision <= sweep.revision <= latest
    (_, :scheduled | :queued) => was.stage is :scheduled | :queued
    (_, :finished | :ending) => true
  }
}

// Whether this change finishes the first recheck in the same scope, which had taken this one on.
fn is_swept_by_another(before: State, after: State, revision: Int, recheck: Recheck) -> Bool {
  [(key, first)] = before.rechecks
      .all_with_key(it => it.unfinished, recheck.scope().key())
      .limit(1)
      .to_list()[..]
    else return false
  key != revision
    and has_finished(after.rechecks.get(key))
    and first.stage is :sweeping(sweep, _)
    and sweep.period.includes(recheck.period)
    and revision <= sweep.revision
}

// Whether the payments between a recheck's old place and its new one all reflect its revision or
// are void. If it has finished, that's all that it had left. This shares nothing with the recheck's
// own walk.
fn passed_only_current(state: State, key: Int, was: Recheck, now: Recheck?) -> Bool {
  (index, scope) = match was.cause {
    :paper(paper) => (state.payments.all_by(it => it.fund), paper.fund)
    :rates(table) => (state.payments.all_by(it => it.country), table.country)
  }

  (sweep, start): (Sweep, Place?) = match was.stage {
    :sweeping(planned, done) => (planned, done)
    else => (Sweep { period: was.period, revision: key }, none)
  }

  Sweep { period, revision } = sweep
  ahead = match start {
    some((date, reference)) => index.under(scope).after((scope, date, reference))
    none => index.under(scope).from((scope, period.from))
  }

  for row in ahead {
    (date, is_behind) =
      row.read(paid => (paid.dividend.date, paid.revision < revision and paid.voided is none))
    if date > period.through { break }
    is_passed = has_finished(now)
      or (now?.stage is some(:sweeping(_, some(done))) and (date, row.key()) <= done)
    if not is_passed { break }
    if is_behind { return false }
  }

  true
}

fn guard_corrections(before: State, after: State, edit tx: Tx) {
  State { payments, corrections, .. } = after

  corrections_stay = corrections.all_old_rows(before.corrections, _ => false)
  kept_corrections_stay = tx.keeps_rule("a correction is never rewritten", corrections_stay)
  proved require kept_corrections_stay

  tax_is_accounted_for = corrections.totals_match(
    before.corrections,
    key: made => made.payment,
    amount: made => made.tax_change(),
    totals: payments,
    totals_before: before.payments,
    total: paid => paid.tax - paid.first_tax,
  )
  tx.guard_rule("a payment's tax is its first tax plus its corrections", tax_is_accounted_for)

  corrections_balance = corrections.all_changes(before.corrections, (_, _, now) => {
    made = now else return true
    made.canceled.sum(line => line.gross) == made.issued.sum(line => line.gross)
  })

  tx.guard_rule("a correction issues as much as it cancels", corrections_balance)
}

fn guard_filings(before: State, after: State, edit tx: Tx) {
  State { filings, entries, .. } = after

  filed_by_analyst = filings.all_changes(before.filings, (_, was, now) => {
    was is not none or (now?.filed.by == tx.user_id and before.is_analyst(tx.user_id))
  })

  tx.guard_rule("only an analyst files, in their own name", filed_by_analyst)

  filings_stay = filings.all_old_rows(before.filings, _ => false)
    and entries.all_changes(before.entries, (key, _, _) => not before.filings.has(key))
  kept_filings_stay = tx.keeps_rule("a filing never changes", filings_stay)
  proved require kept_filings_stay

  in_order = filings.all_changes(before.filings, ((country, currency, number), _, now) => {
    made = now else return true
    match before.filings.get((country, currency, number - 1)) {
      some(previous) => previous.through <= made.through
        and made.totals.credit_before == previous.totals.credit_after
      none => number == 1 and made.totals.credit_before == 0
    }
  })

  tx.guard_rule("a filing takes up where the previous one left off", in_order)
}
