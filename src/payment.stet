// A dividend that the bank has paid to a fund.
import json { Json }
import time { Date }
import server/store
import ./breakdown { Dividend, Line }
import ./evidence { Papers }
import ./freshness
import ./money { Amount }
import ./packing { PackedLine }
import ./paper { Remark, Signature }
import ./rates { Rates }
import ./terms { Country, Currency }

// `country` is where the dividend comes from. `tax`, `funds` and `revision` are about its current
// breakdown, which stays as it is once the payment is void.
pub data Payment {
  dividend: Dividend,
  country: Country,
  currency: Currency,
  recorded: Signature,
  first_tax: Amount,  // The tax when it was recorded.
  tax: Amount,
  funds: Set<Text>,  // Every fund that it passes through.
  revision: Int,     // The revision of the evidence that it reflects.
  voided: Voiding? = none,
} where tax <= dividend.gross

pub data Voiding is Json { by: Text, at: Moment, reason: Remark }

pub fn Payment.is_void(self) -> Bool { @voided is not none }

pub fn Payment.net(self) -> Amount { @dividend.gross - @tax }

// What's saved of a breakdown, which takes five times the memory before it's packed.
pub data Worked { lines: List<PackedLine>, tax: Amount, funds: Set<Text> }

pub fn Worked.new(papers: Papers, rates: Rates, dividend: Dividend) -> Worked {
  lines = breakdown.work_out(papers, rates, dividend)
  Worked { lines: packing.pack(lines), tax: lines.sum(line => line.tax), funds: funds_on(lines) }
}

fn funds_on(lines: [Line]) -> Set<Text> {
  claim freshness.has_all_funds(result, lines)

  var funds = Set<Text>()
  for line in lines { funds.extend(line.branch) }
  funds
}

// By the bank's own reference.
pub type Payments = store.Table<Text, Payment, store.InMemory, PaymentIndexes>

// The keys of the first two end with the date and the reference.
pub data PaymentIndexes {
  fund: store.Index<(Text, Date, Text)>,
  country: store.Index<(Text, Date, Text)>,
  filing: store.Index<(Text, Text)>,  // by country and currency
}

pub PaymentIndexes is store.Indexes<Text, Payment> {
  fn add_keys(edit self, reference: Text, payment: Payment) {
    // A recheck and the rule that guards it both find their payments here.
    claim every fund in payment.funds { @fund.has((fund, payment.dividend.date, reference)) }
    claim @country.has((payment.country, payment.dividend.date, reference))

    // So does a filing.
    claim every key: (Text, Text) {
      @filing.has(key) == ((old @filing).has(key) or key == (payment.country, payment.currency))
    }

    for fund in payment.funds { @fund.add((fund, payment.dividend.date, reference)) }
    @country.add((payment.country, payment.dividend.date, reference))
    @filing.add((payment.country, payment.currency))
  }
}
