// The bank's tables of withholding rates.
import time { Date }
import server/store
import ./terms { Country }

pub type Percent = Decimal(4) where 0 <= it <= 100

// The rates on one country's dividends. `reduced` is by the owner's country of residence.
pub data Rates { default: Percent, reduced: Map<Country, Percent> }
  where reduced.all((_, percent) => percent <= default)

// By the country that the dividends come from, and the first day that the rates apply.
pub type RateTables = store.Table<(Text, Date), Rates>

// A country's table applies until its next one begins.
pub fn rates_on(tables: RateTables, source: Str, date: Date) -> Rates? {
  tables.all().under(source).through((source, date)).reversed().limit(1).values().first()
}
