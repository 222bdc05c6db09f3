// Foresees how many funds the rechecks will add to payments, since each of those takes memory.
import time { Date }
import ./breakdown { Dividend, max_holdings, max_layers }
import ./evidence { Papers, Snapshot }
import ./state { State }
import ./terms { Period }

// Whether the waiting rechecks would add over `most` funds, summed over all payments. Counting a
// payment's funds takes much less than working it out, and it's done once for each paid fund and
// day.
pub fn adds_more_funds_than(state: State, most: Int) -> Bool {
  var seen = Set<Text>(), reached = Map<(Text, Date), Int>(), added = 0
  for fund, period in days_with_changed_statements(state) {
    through_fund = state.payments.all_by(it => it.fund)
    for row in through_fund.from((fund, period.from)).through((fund, period.through)) {
      (dividend, funds, is_void) =
        row.read(paid => (paid.dividend, paid.funds.size, paid.is_void()))
      if is_void or not seen.add(row.key()) { continue }
      count = reached.get_or_insert_by((dividend.fund, dividend.date), () => {
        count_funds(state.papers, dividend)
      })

      added += max(count - funds, 0)
      if added > most { return true }
    }
  }

  false
}

// The funds whose statements have a recheck to finish, and the days that those span.
fn days_with_changed_statements(state: State) -> Map<Text, Period> {
  var periods = Map<Text, Period>()
  for recheck in state.rechecks.all_by(it => it.unfinished).values() {
    :paper(cause) = recheck.cause else continue
    if state.papers.get(cause.id)?.content is some(:statement(_)) {
      periods[cause.fund] = (periods.get(cause.fund) else recheck.period).joined(recheck.period)
    }
  }

  periods
}

// A breakdown has no more funds than this, and fewer only if it's past the limit on holdings.
fn count_funds(papers: Papers, dividend: Dividend) -> Int {
  var in_force = Snapshot(papers, dividend.date)
  var found = Set.of([dividend.fund]), layer: List<Text> = [dividend.fund]
  for _ in 0..max_layers {
    for fund in replace(edit layer, []) {
      statement = in_force.statement(fund) else continue
      for holding in statement.funds {
        if found.add(holding.code) { layer.push(holding.code) }
      }

      if found.size > max_holdings { return max_holdings + 1 }
    }
  }

  found.size
}
