// An admin keeps the rate tables, so that no analyst can grant relief alone.
import error
import json { Json }
import time { Date }
import server/http { Request, Response, Staff }
import server/verbs { Verbs }
import ../access { Banker }
import ../correction { RatesCause }
import ../rates { Percent, Rates, days_of }
import ../recheck
import ../state { database }
import ../terms { Country }
import ./paging { Page, Paging }

pub fn add_routes(edit router: http.Router<Text>) {
  router.write("PUT /rates/:country/:from", put)
  router.read("GET /rates", list)
}

data NewRates is Json { default_percent: Percent, reduced_percent: Map<Country, Percent> }

data RatesView is Json {
  country: Text,
  from: Date,
  default_percent: Percent,
  reduced_percent: Map<Country, Percent>,
}

fn RatesView.new(country: Str, from: Date, rates: Rates) -> RatesView {
  RatesView { country, from, default_percent: rates.default, reduced_percent: rates.reduced }
}

fn put(
  admin: Staff<Text>,
  request: Request,
  country: Country,
  from: Date,
  new: NewRates,
) -> Response {
  if new.reduced_percent.any((_, percent) => percent > new.default_percent) {
    fail error.with_field(error.bad_request("can't be over the default"), "reduced_percent")
  }

  rates = Rates { default: new.default_percent, reduced: new.reduced_percent }
  database.write(request, admin, (state, tx) => {
    state.rates.put((country, from), rates)
    days = days_of(state.rates, country, from)
    recheck.schedule(edit state, :rates(RatesCause { country, from }), days, tx.now)
    http.json_of(200, RatesView(country, from, rates))
  })
}

fn list(_: Banker, request: Request, paging: Paging) -> Page<RatesView> {
  database.read(request, state => {
    Page(state.rates.all().page(paging.from, paging.limit, ((country, from), rates) => {
      RatesView(country, from, rates)
    }))
  })
}
