// Plain values that the tests share.
import time { Date }
import server/store
import ./breakdown { Dividend, Line }
import ./evidence { Papers }
import ./paper { Certificate, Content, Paper, Signature }
import ./payment { Payment }
import ./statement { Holding, Statement }
import ./terms { Code, Country, Period }

// A day of 2027, counting from 0.
pub fn day(number: Int) -> Date {
  Date.of(2027, 1, 1)?.plus_days(number) else panic("no such day")
}

pub fn days(from: Int, through: Int) -> Period { Period { from: day(from), through: day(through) } }

pub fn signed(by: Str) -> Signature { Signature { by, at: Moment.epoch() } }

pub fn certificate(owner: Code?, country: Country) -> Content {
  :certificate(Certificate { owner, name: "A name", country, serial: "1" })
}

pub fn holdings(units: [(Str, Int)]) -> List<Holding> {
  units.map(((code, count)) => Holding { code, units: count })
}

pub fn statement(
  funds: [(Str, Int)],
  owners: [(Str, Int)] = [],
  total_units: Int = 100,
) -> Content {
  :statement(Frozen.of(Statement(total_units, holdings(funds), holdings(owners))))
}

pub fn submitted(fund: Str, content: Content, period: Period = days(0, 364)) -> Paper {
  Paper(fund, period, content, signed("ann"))
}

pub fn validated(fund: Str, content: Content, period: Period = days(0, 364)) -> Paper {
  var paper = submitted(fund, content, period)
  paper.decide(:validate, signed("val"))
  paper
}

pub fn approved(fund: Str, content: Content, period: Period = days(0, 364)) -> Paper {
  var paper = validated(fund, content, period)
  paper.decide(:approve, signed("abe"))
  paper
}

pub fn revoked(fund: Str, content: Content, period: Period = days(0, 364)) -> Paper {
  var paper = approved(fund, content, period)
  paper.decide(:revoke("Wrong"), signed("val"))
  paper
}

// The papers are given in the order in which they were submitted.
pub fn table_of(papers: [Paper]) -> Papers {
  var all: Papers = store.Table()
  for i, paper in papers { all.put(i.zero_pad(6), paper) }
  all
}

// A payment of 100 US cents to ALPHA, with a tax of 30.
pub fn paid_on(number: Int) -> Payment {
  Payment {
    dividend: Dividend { fund: "ALPHA", date: day(number), gross: 100 },
    country: "US",
    currency: "USD",
    recorded: signed("val"),
    first_tax: 30,
    tax: 30,
    funds: Set.of(["ALPHA"]),
    revision: 0,
  }
}

// A line whose branch is written as "A/B".
pub fn line_on(path: Str, owner: Text?, gross: Int, tax: Int) -> Line {
  branch: List<Text> = path.split('/').map(fund => copy fund)
  Line { branch, owner, gross, percent: 30, tax, basis: :no_owner_certificate }
}
