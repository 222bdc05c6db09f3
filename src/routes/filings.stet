// An analyst files the tax with each country, and the bank reads the filings.
import error
import json { Json }
import system
import time { Date }
import server/http { Request, Response }
import server/verbs { Verbs }
import ../access { Analyst, Banker }
import ../filing { Draft, Entry, Key, Totals }
import ../paper { Signature }
import ../state { State, database }
import ../terms { Country, Currency }
import ./paging { Page, Paging }

pub fn add_routes(edit router: http.Router<Text>) {
  router.read("GET /filings/:country/:currency", list)

  // A filing reads each of a country's payments in one currency, and may have an entry for each.
  // There's no asking for less, so its limits are the server's own.
  router.with(http.Options { cpu: 60s, memory: system.no_limit }, group => {
    group.read("GET /filings/:country/:currency/next", preview)
    group.write("POST /filings/:country/:currency", file)
    group.read("GET /filings/:country/:currency/:number", show)
  })
}

data FilingView is Json {
  country: Text,
  currency: Text,
  number: Int,
  through: Date,
  filed: Signature? = none,
  recheck_pending: Bool? = none,  // A preview has this in place of `filed`.
  gross: json.Number,
  tax: json.Number,
  credit_before: json.Number,
  due: json.Number,
  credit_after: json.Number,
  entries: List<Entry>? = none,  // Lists leave these out.
}

fn FilingView.new(key: Key, through: Date, totals: Totals) -> FilingView {
  (country, currency, number) = key
  FilingView {
    country,
    currency,
    number,
    through,
    gross: exactly(totals.gross),
    tax: exactly(totals.tax),
    credit_before: exactly(totals.credit_before),
    due: exactly(totals.due),
    credit_after: exactly(totals.credit_after),
  }
}

// An i128 would be sent in quotes, unlike every other amount.
fn exactly(total: i128) -> json.Number {
  json.Number.of(total.text()) else panic("an integer is a JSON number")
}

fn next_filing(state: State, country: Str, currency: Str, through: Date, now: Moment) -> Draft {
  if through > time.date(now) {
    fail error.with_field(error.bad_request("can't be after today"), "through")
  }

  filing.draft(state, country, currency, through)
    else fail error.conflict("the previous filing is through a later date", code: "out_of_order")
}

data Cutoff is http.Query { through: Date }

fn preview(
  _: Banker,
  request: Request,
  country: Country,
  currency: Currency,
  cutoff: Cutoff,
) -> FilingView {
  now = Clock.now()
  database.read(request, state => {
    Draft { key, through, entries, totals, recheck_pending } =
      next_filing(state, country, currency, cutoff.through, now)
    FilingView { ..FilingView(key, through, totals), recheck_pending, entries }
  })
}

// `tax` is what the analyst expects, so that nothing is filed which they haven't seen.
data NewFiling is Json { through: Date, tax: i128 }

fn file(
  analyst: Analyst,
  request: Request,
  country: Country,
  currency: Currency,
  new: NewFiling,
) -> Response {
  database.write(request, analyst.caller, (state, tx) => {
    draft = next_filing(state, country, currency, new.through, tx.now)
    if draft.recheck_pending {
      fail error.conflict("one of its payments has a recheck pending", code: "recheck_pending")
    }

    if draft.totals.tax != new.tax {
      fail error.conflict("that isn't the filing's tax", code: "changed")
    }

    filed = Signature { by: tx.user_id, at: tx.now }
    filing.save(edit state, draft, filed)
    Draft { key, through, entries, totals, .. } = take draft
    http.json_of(201, FilingView { ..FilingView(key, through, totals), filed, entries })
  })
}

fn list(
  _: Banker,
  request: Request,
  country: Country,
  currency: Currency,
  paging: Paging,
) -> Page<FilingView> {
  database.read(request, state => {
    own = state.filings.all().under((country, currency))
    Page(own.page(paging.from, paging.limit, (key, made) => {
      FilingView { ..FilingView(key, made.through, made.totals), filed: made.filed }
    }))
  })
}

fn show(
  _: Banker,
  request: Request,
  country: Country,
  currency: Currency,
  number: Int,
) -> FilingView {
  database.read(request, state => {
    key: Key = (country, currency, number)
    made = error.found(state.filings.get(key))
    entries = state.entries.get(key) else panic("a filing is saved with its entries")
    FilingView { ..FilingView(key, made.through, made.totals), filed: made.filed, entries }
  })
}
