import ./correction { Cause, PaperCause, RatesCause }
import ./payment { Voiding }
import ./samples { day, days, paid_on }
import ./state { State }

// A fund may have the same code as a country.
type Name = us | ch
type Small = Int where 0 <= it <= 3
data Paid { country: Name, funds: List<Name>, on: Small, revision: Small, is_void: Bool }
data Change { is_paper: Bool, name: Name, a: Small, b: Small }

fn Name.code(self) -> Text { @name.upper_ascii() }

test "a batch has a recheck pending just when one of its payments does" (
  payments: List<Paid>,
  changes: List<Change>,
) {
  var state = State {}
  for change in changes.first_items(3) {
    cause: Cause = if change.is_paper {
      :paper(PaperCause { fund: change.name.code(), id: "1" })
    } else {
      :rates(RatesCause { country: change.name.code(), from: day(0) })
    }

    period = days(min(change.a, change.b), max(change.a, change.b))
    recheck.schedule(edit state, cause, period, Moment.epoch())
  }

  var batch = Batch(state.rechecks), expected = false
  for drawn in payments {
    var paid = paid_on(drawn.on)
    paid.country = drawn.country.code()
    paid.funds = Set.of(drawn.funds.map(fund => fund.code()))
    paid.revision = drawn.revision
    if drawn.is_void {
      paid.voided = Voiding { by: "abe", at: Moment.epoch(), reason: "Wrong" }
    }

    batch.add(paid)
    expected = expected or is_pending(state, paid)
    expect batch.is_pending() == expected
  }
}
