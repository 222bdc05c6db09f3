// A fund sees its own part of each payment: what to pass to each of its holders, and why. It isn't
// shown the funds above it, or anything below the funds that it holds for.
import error
import json { Json }
import time { Date }
import server/http { Request }
import server/verbs { Verbs }
import ../access { FundReader }
import ../freshness
import ../payment { Payment }
import ../pending
import ../state { State, database }
import ../terms { Code }
import ./fund_view { Seen, all_seen_by }
import ./limits { room_for_lines }
import ./line_view { LineView }
import ./paging { Page, Paging }

pub fn add_routes(edit router: http.Router<Text>) {
  router.read("GET /funds/:fund/payments", list)
  router.with(room_for_lines, group => { group.read("GET /funds/:fund/payments/:reference", show) })
}

// `void` is left out unless it's true. Who voided a payment, and why, is for the bank alone.
data Heading is Json { reference: Text, date: Date, country: Text, currency: Text, void: Bool? }

fn Heading.new(reference: Str, paid: Payment) -> Heading {
  Heading {
    reference,
    date: paid.dividend.date,
    country: paid.country,
    currency: paid.currency,
    void: if paid.is_void() { true } else { none },
  }
}

fn list(reader: FundReader, request: Request, paging: Paging) -> Page<Heading> {
  database.read(request, state => {
    own = state.payments.all_by(it => it.fund).under(reader.fund)
    Page(own.page(paging.from, paging.limit, (reference, paid) => Heading(reference, paid)))
  })
}

data Totals is Json { gross: Int = 0, tax: Int = 0, net: Int = 0 }

fn Totals.add(edit self, gross: Int, tax: Int) {
  @gross += gross
  @tax += tax
  @net += gross - tax
}

data Part is Json {
  payment: Heading,
  recheck_pending: Bool,
  total: Totals = Totals {},
  funds: Map<Text, Totals> = Map(),
  lines: List<LineView> = [],
}

fn show(reader: FundReader, request: Request, reference: Code) -> Part {
  database.read(request, state => Part(visible_to(state, reader.fund, reference)))
}

// All that a fund may know of a payment. Its reply is made from this alone.
pub type Visible { payment: Heading, recheck_pending: Bool, lines: List<Seen> }

// privacy.stet proves what this keeps from other funds, so only read the State here.
pub fn visible_to(state: State, fund: Str, reference: Str) -> Visible {
  claim succeeds == (state.payments.row(reference) is some(stored) and stored.funds.has(fund))
  claim if succeeds and state.payments.row(reference) is some(stored) {
    result.recheck_pending == freshness.is_pending(state.rechecks, stored)
  }

  claim if succeeds {
    state.saved_lines(reference) is some(saved)
      and fund_view.has_total_of(result.lines, saved, fund)
  }

  paid = error.found(state.payments.get(reference))
  if not paid.funds.has(fund) { fail error.not_found() }
  Visible {
    payment: Heading(reference, paid),
    recheck_pending: pending.is_pending(state, paid),
    lines: all_seen_by(fund, state.packed_lines(reference)),
  }
}

fn Part.new(take visible: Visible) -> Part {
  claim result.total.gross == (old visible).lines.sum(line => line.gross())
  claim result.total.tax == (old visible).lines.sum(line => line.tax())
  claim result.total.tax + result.total.net == result.total.gross

  Visible { payment, recheck_pending, lines } = take visible
  var part = Part { payment, recheck_pending }
  for line in take lines {
    match take line {
      :own(view) => {
        part.total.add(view.gross, view.tax)
        part.lines.push(view)
      }
      :passed_on(holder, gross, tax) => {
        part.total.add(gross, tax)
        part.funds.get_or_insert(holder, Totals {}).add(gross, tax)
      }
      :nothing => {}
    }
  }

  part
}
