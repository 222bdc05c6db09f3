// The bank's tables of withholding rates.
import time { Date }
import server/store
import ./terms { Country, Period }

pub type Percent = Decimal(4) where 0 <= it <= 100

// The rates on one country's dividends. `reduced` is by the owner's country of residence.
pub data Rates { default: Percent, reduced: Map<Country, Percent> }
  where reduced.all((_, percent) => percent <= default)

// By the country that the dividends come from, and the first day that the rates apply.
pub type RateTables = store.Table<(Text, Date), Rates>

// A country's table applies until its next one begins.
pub spec fn lasts_to(tables: RateTables, source: Str, from: Date, date: Date) -> Bool {
  from <= date and every next: Date {
    if from < next <= date { tables.row((source, next)) is none }
  }
}

pub spec fn applies(tables: RateTables, source: Str, date: Date, rates: Rates) -> Bool {
  any from: Date {
    identical(tables.row((source, from)), some(rates)) and lasts_to(tables, source, from, date)
  }
}

pub fn rates_on(tables: RateTables, source: Str, date: Date) -> Rates? {
  claim if result is some(found) { applies(tables, source, date, found) }
  claim if result is none {
    every from: Date {
      if from <= date { tables.row((source, from)) is none }
    }
  }

  // A country has few tables, so this passes over the later ones. A proof can't follow `through`.
  for row in tables.all().under(source).reversed() {
    invariant every from: Date {
      if from <= date and tables.row((source, from)) is not none {
        _rest.rows_left().has((source, from))
      }
    }

    if row.key().1 <= date { return row.value() }
  }

  none
}

// The days that a table from this date applies to.
pub fn days_of(tables: RateTables, source: Str, from: Date) -> Period {
  claim every date: Date { result.covers(date) == lasts_to(tables, source, from, date) }

  var days = Period.starting(from)
  for row in tables.all().under(source) {
    invariant days.from == from and every date: Date {
      days.covers(date)
        == (from <= date and every next: Date {
          if from < next <= date and tables.row((source, next)) is not none {
            _rest.rows_left().has((source, next))
          }
        })
    }

    next = row.key().1
    if from < next <= days.through { days = days.before(next) }
  }

  days
}
