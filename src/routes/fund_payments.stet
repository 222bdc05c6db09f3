// A fund sees its own part of each payment: what to pass to each of its holders, and why. It isn't
// shown the funds above it, or anything below the funds that it holds for.
import error
import json { Json }
import time { Date }
import server/http { Request }
import server/verbs { Verbs }
import ../access { FundReader }
import ../breakdown { Line }
import ../payment { Payment }
import ../recheck
import ../state { database }
import ../terms { Code }
import ./line_view { LineView }
import ./paging { Page, Paging }

pub fn add_routes(edit router: http.Router<Text>) {
  router.read("GET /funds/:fund/payments", list)
  router.with(http.Options { cpu: 2s }, group => {
    group.read("GET /funds/:fund/payments/:reference", show)
  })
}

data Heading is Json { reference: Text, date: Date, country: Text, currency: Text }

fn Heading.new(reference: Str, paid: Payment) -> Heading {
  Heading { reference, date: paid.dividend.date, country: paid.country, currency: paid.currency }
}

fn list(reader: FundReader, request: Request, paging: Paging) -> Page<Heading> {
  database.read(request, state => {
    own = state.payments.all_by(it => it.fund).under(reader.fund)
    Page(own.page(paging.from, paging.limit, (reference, paid) => Heading(reference, paid)))
  })
}

data Totals is Json { gross: Int = 0, tax: Int = 0, net: Int = 0 }

fn Totals.add(edit self, line: Line) {
  @gross += line.gross
  @tax += line.tax
  @net += line.net()
}

data Part is Json {
  payment: Heading,
  recheck_pending: Bool,
  total: Totals = Totals {},
  funds: Map<Text, Totals> = Map(),
  lines: List<LineView> = [],
}

fn show(reader: FundReader, request: Request, reference: Code) -> Part {
  database.read(request, state => {
    paid = error.found(state.payments.get(reference))
    if not paid.funds.has(reader.fund) { fail error.not_found() }

    var part = Part {
      payment: Heading(reference, paid),
      recheck_pending: recheck.is_pending(state, paid),
    }

    for line in state.lines_of(reference) { part.add(reader.fund, line) }
    part
  })
}

fn Part.add(edit self, fund: Str, line: Line) {
  layer = line.branch.find_where(code => code == fund) else return
  @total.add(line)
  if line.branch.get(layer + 1) is some(holder) {
    @funds.get_or_insert(holder, Totals {}).add(line)
    return
  }

  var view = LineView(line)
  view.branch = [fund]
  if view.uncertified_fund != fund { view.uncertified_fund = none }
  @lines.push(view)
}
