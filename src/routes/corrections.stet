// The server makes corrections by itself, and the bank reads them, oldest first.
import error
import json { Json }
import server/http { Request, Stream }
import server/jobs
import server/verbs { Verbs }
import ../access { Banker }
import ../correction { Cause, Correction }
import ../recheck
import ../state { database }
import ../terms { Code }
import ./limits { room_for_lines }
import ./line_view { LineViews }
import ./paging { Page, Paging, Since }

pub fn add_routes(edit router: http.Router<Text>) {
  router.background(() => {
    jobs.when_due(database, state => state.rechecks.times(it => it.due), recheck.step)
  })

  router.with(room_for_lines, group => {
    group.stream("GET /corrections", list)
    group.stream("GET /payments/:reference/corrections", list_for_payment)
  })
}

data CorrectionView is Json {
  id: Text,
  payment: Text,
  at: Moment,
  causes: List<Cause>,
  tax_change: Int,
  net_change: Int,
  canceled: LineViews,
  issued: LineViews,
}

fn CorrectionView.new(id: Str, made: Correction) -> CorrectionView {
  CorrectionView {
    id,
    payment: made.payment,
    at: made.at,
    causes: made.causes,
    tax_change: made.tax_change(),
    net_change: -made.tax_change(),
    canceled: LineViews { lines: made.canceled },
    issued: LineViews { lines: made.issued },
  }
}

// This covers all but a correction's causes and lines, with room for the page's own fields.
const bytes_per_correction = 500

// The longest cause is a paper's, which has a fund's code and an id.
const bytes_per_cause = 100

// Its JSON is no longer than this.
fn CorrectionView.max_bytes(self) -> Int {
  bytes_per_correction
    + bytes_per_cause * @causes.size
    + @canceled.max_bytes()
    + @issued.max_bytes()
}

// A whole response would be copied as it's sent, and a text that grew by doubling could take half
// as much again.
fn send(edit out: Stream, take page: Page<CorrectionView>) {
  var body = ""
  body.reserve(page.items.sum(item => item.max_bytes()))
  json.encode_to(page, edit body)
  _ = take page
  out.send_with(http.json(200, ""), to => {
    to.set_length(body.size)
    for chunk in body.bytes.chunks(1 << 16) { to.add(chunk) }
  })
}

fn list(_: Banker, edit out: Stream, request: Request, since: Since, paging: Paging) {
  page = database.read(request, state => {
    all = state.corrections.all().after(since.after)
    Page(all.page(paging.from, paging.limit, (id, made) => CorrectionView(id, made)))
  })

  send(edit out, page)
}

fn list_for_payment(
  _: Banker,
  edit out: Stream,
  request: Request,
  reference: Code,
  paging: Paging,
) {
  page = database.read(request, state => {
    if not state.payments.has(reference) { fail error.not_found() }
    own = state.corrections.all_with_key(it => it.payment, reference)
    Page(own.page(paging.from, paging.limit, (id, made) => CorrectionView(id, made)))
  })

  send(edit out, page)
}
