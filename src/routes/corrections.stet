// The server makes corrections by itself, and the bank reads them, oldest first.
import error
import json { Json }
import server/http { Request }
import server/jobs
import server/store
import server/verbs { Verbs }
import ../access { Banker }
import ../correction { Cause, Correction }
import ../packing
import ../recheck
import ../state { database }
import ../terms { Code }
import ./line_view { LineView, room_for_lines }
import ./paging { Page, Paging }

pub fn add_routes(edit router: http.Router<Text>) {
  router.background(() => {
    jobs.when_due(database, state => state.rechecks.times(it => it.due), recheck.step)
  })

  router.with(room_for_lines, group => {
    group.read("GET /corrections", list)
    group.read("GET /payments/:reference/corrections", list_for_payment)
  })
}

data CorrectionView is Json {
  id: Text,
  payment: Text,
  at: Moment,
  causes: List<Cause>,
  tax_change: Int,
  net_change: Int,
  canceled: List<LineView>,
  issued: List<LineView>,
}

fn CorrectionView.new(id: Str, made: Correction) -> CorrectionView {
  CorrectionView {
    id,
    payment: made.payment,
    at: made.at,
    causes: made.causes,
    tax_change: made.tax_change(),
    net_change: -made.tax_change(),
    canceled: packing.unpack(made.canceled).map(line => LineView(line)),
    issued: packing.unpack(made.issued).map(line => LineView(line)),
  }
}

// Filling a page reads a row past its end, so corrections stay packed until it's full.
fn shown(page: store.Page<(Text, Correction)>) -> Page<CorrectionView> {
  Page { items: page.items.map(((id, made)) => CorrectionView(id, made)), next: page.next }
}

// `after` is the id of the last correction that the reader has booked.
pub data Since is http.Query { after: Text = "" }

fn list(_: Banker, request: Request, since: Since, paging: Paging) -> Page<CorrectionView> {
  database.read(request, state => {
    all = state.corrections.all().after(since.after)
    shown(all.page(paging.from, paging.limit, (id, made) => (id, made)))
  })
}

fn list_for_payment(
  _: Banker,
  request: Request,
  reference: Code,
  paging: Paging,
) -> Page<CorrectionView> {
  database.read(request, state => {
    if not state.payments.has(reference) { fail error.not_found() }
    own = state.corrections.all_with_key(it => it.payment, reference)
    shown(own.page(paging.from, paging.limit, (id, made) => (id, made)))
  })
}
