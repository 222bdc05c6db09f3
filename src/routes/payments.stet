// An analyst records a payment, the bank reads its breakdown, and a second analyst may void it.
import error
import json { Json }
import time { Date }
import server/http { Created, Reply, Request, Response }
import server/verbs { Verbs }
import ../access { Analyst, Banker }
import ../breakdown { Dividend }
import ../freshness
import ../headroom { Headroom }
import ../money { Amount }
import ../packing
import ../paper { Signature }
import ../payment { Payment, Voiding, Worked }
import ../pending
import ../rates
import ../state { State, database }
import ../terms { Code, Country, Currency }
import ./grounds { Grounds }
import ./limits { room_for_lines }
import ./line_view { LineViews }
import ./paging { Page, Paging }

pub fn add_routes(edit router: http.Router<Text>) {
  router.read("GET /payments", list)
  router.with(room_for_lines, group => {
    group.write("POST /payments", record)
    group.read("GET /payments/:reference", show)

    // Saving a payment takes time for each of its funds, and it may have as many as it has lines.
    group.write("POST /payments/:reference/void", void)
  })
}

type Gross = Amount where it >= 1

data NewPayment is Json {
  reference: Code,
  fund: Code,
  date: Date,
  country: Country,
  currency: Currency,
  gross: Gross,
}

data PaymentView is Json {
  reference: Text,
  fund: Text,
  date: Date,
  country: Text,
  currency: Text,
  recorded: Signature,
  gross: Int,
  tax: Int,
  net: Int,
  first_tax: Int,
  recheck_pending: Bool,
  void: Bool?,  // This is left out unless it's true.
  voided: Voiding?,
  lines: LineViews? = none,
}

fn PaymentView.new(state: State, reference: Str, paid: Payment) -> PaymentView {
  Dividend { fund, date, gross } = paid.dividend
  Payment { country, currency, recorded, tax, first_tax, voided, .. } = paid
  PaymentView {
    reference,
    fund,
    date,
    country,
    currency,
    recorded,
    gross,
    tax,
    net: paid.net(),
    first_tax,
    recheck_pending: pending.is_pending(state, paid),
    void: if paid.is_void() { true } else { none },
    voided,
  }
}

fn record(analyst: Analyst, request: Request, new: NewPayment) -> Response {
  headroom = Headroom.measure(database.state())
  database.write(request, analyst.caller, (state, tx) => {
    if state.payments.has(new.reference) {
      fail error.conflict("a payment has that reference", code: "taken")
    }

    if not state.funds.has(new.fund) {
      fail error.with_field(
        error.bad_request("isn't a registered fund", code: "unknown_fund"),
        "fund",
      )
    }

    in_force = rates.rates_on(state.rates, new.country, new.date)
      else fail error.conflict("that country has no rate table for that date", code: "no_rates")
    dividend = Dividend { fund: new.fund, date: new.date, gross: new.gross }
    Worked { lines, tax, funds } = take Worked(state.papers, in_force, dividend)
    paid = Payment {
      dividend,
      country: new.country,
      currency: new.currency,
      recorded: Signature { by: tx.user_id, at: tx.now },
      first_tax: tax,
      tax,
      funds,
      revision: state.revision,
    }

    state.payments.insert(new.reference, paid)
    state.breakdowns.insert(new.reference, lines)
    headroom.check(state)
    Created(PaymentView(state, new.reference, paid)).respond()
  })
}

fn void(analyst: Analyst, request: Request, reference: Code, grounds: Grounds) -> Response {
  database.write(request, analyst.caller, (state, tx) => {
    var paid = error.found(state.payments.get(reference))
    if paid.is_void() {
      fail error.conflict("the payment is already void", code: "wrong_status")
    }

    if paid.recorded.by == tx.user_id {
      fail error.forbidden("a second analyst has to void it", code: "same_analyst")
    }

    paid.voided = Voiding { by: tx.user_id, at: tx.now, reason: grounds.reason }
    state.payments.put(reference, paid)
    http.json_of(200, PaymentView(state, reference, paid))
  })
}

fn list(_: Banker, request: Request, paging: Paging) -> Page<PaymentView> {
  database.read(request, state => {
    Page(state.payments.all().page(paging.from, paging.limit, (reference, paid) => {
      PaymentView(state, reference, paid)
    }))
  })
}

// The lines aren't sent in pages, so that they always add up.
fn show(_: Banker, request: Request, reference: Code) -> PaymentView {
  database.read(request, state => PaymentView.in_full(state, reference))
}

fn PaymentView.in_full(state: State, reference: Str) -> PaymentView {
  claim fails == (state.payments.row(reference) is none)

  claim if succeeds {
    (result.void is none) == (state.payments.row(reference)?.voided is none)
  }

  // Unless the reply says that it's void or a recheck is pending, its lines are right for today's
  // evidence.
  claim if succeeds
      and freshness.is_fresh(state)
      and result.void is none
      and not result.recheck_pending {
    state.payments.row(reference) is some(paid)
      and state.saved_lines(reference) is some(lines)
      and freshness.is_current(state.papers, state.rates, paid, lines)
      and result.lines is some(views)
      and identical(packing.unpacked(views.lines), lines)
  }

  view = PaymentView(state, reference, error.found(state.payments.get(reference)))
  PaymentView { ..view, lines: LineViews { lines: state.packed_lines(reference) } }
}
