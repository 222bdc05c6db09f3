// An analyst files the tax with each country, and the bank reads the filings.
import error
import json { Json }
import time { Date }
import server/http { Request }
import server/verbs { Verbs }
import ../access { Banker }
import ../filing { Draft, Entry }
import ../state { State, database }
import ../terms { Country, Currency }

pub fn add_routes(edit router: http.Router<Text>) {
  // These go through all of a country's payments in one currency.
  router.with(http.Options { cpu: 5s }, group => {
    group.read("GET /filings/:country/:currency/next", preview)
  })
}

data FilingView is Json {
  country: Text,
  currency: Text,
  through: Date,
  gross: json.Number,
  tax: json.Number,
  recheck_pending: Bool,
  entries: List<Entry>,
}

// An i128 would be sent in quotes, unlike every other amount.
fn exactly(total: i128) -> json.Number {
  json.Number.of(total.text()) else panic("an integer is a JSON number")
}

data Cutoff is http.Query { through: Date }

fn preview(
  _: Banker,
  request: Request,
  country: Country,
  currency: Currency,
  cutoff: Cutoff,
) -> FilingView {
  now = Clock.now()
  database.read(request, state => {
    Draft { through, entries, totals, recheck_pending } =
      take next_filing(state, country, currency, cutoff.through, now)
    FilingView {
      country,
      currency,
      through,
      gross: exactly(totals.gross),
      tax: exactly(totals.tax),
      recheck_pending,
      entries,
    }
  })
}

fn next_filing(state: State, country: Str, currency: Str, through: Date, now: Moment) -> Draft {
  if through > time.date(now) {
    fail error.with_field(error.bad_request("can't be after today"), "through")
  }

  filing.draft(state, country, currency, through)
}
