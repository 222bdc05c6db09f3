// Plain values and steps that the tests share, which need no server.
import time { Date }
import server/saved_state { Tx }
import server/store
import ./breakdown { Dividend, Line }
import ./evidence { Papers }
import ./paper { Certificate, Content, Paper, Signature }
import ./payment { Payment }
import ./recheck
import ./state { State }
import ./statement { Holding, Statement }
import ./terms { Code, Country, Period }

// A day of 2027, counting from 0.
pub fn day(number: Int) -> Date {
  Date.of(2027, 1, 1)?.plus_days(number) else panic("no such day")
}

pub fn days(from: Int, through: Int) -> Period { Period { from: day(from), through: day(through) } }

pub fn signed(by: Str) -> Signature { Signature { by, at: Moment.epoch() } }

pub fn certificate(owner: Code?, country: Country) -> Content {
  :certificate(Certificate { owner, name: "A name", country, serial: "1" })
}

pub fn holdings(units: [(Str, Int)]) -> List<Holding> {
  units.map(((code, count)) => Holding { code, units: count })
}

pub fn statement(
  funds: [(Str, Int)],
  owners: [(Str, Int)] = [],
  total_units: Int = 100,
) -> Content {
  :statement(Frozen.of(Statement(total_units, holdings(funds), holdings(owners))))
}

pub fn submitted(fund: Str, content: Content, period: Period = days(0, 364)) -> Paper {
  Paper(fund, period, content, signed("ann"))
}

pub fn validated(fund: Str, content: Content, period: Period = days(0, 364)) -> Paper {
  var paper = submitted(fund, content, period)
  paper.decide(:validate, signed("val"))
  paper
}

pub fn approved(fund: Str, content: Content, period: Period = days(0, 364)) -> Paper {
  var paper = validated(fund, content, period)
  paper.decide(:approve, signed("abe"))
  paper
}

pub fn revoked(fund: Str, content: Content, period: Period = days(0, 364)) -> Paper {
  var paper = approved(fund, content, period)
  paper.decide(:revoke("Wrong"), signed("val"))
  paper
}

// The papers are given in the order in which they were submitted.
pub fn table_of(papers: [Paper]) -> Papers {
  var all: Papers = store.Table()
  for i, paper in papers { all.put(i.zero_pad(6), paper) }
  all
}

// A payment of 100 US cents to ALPHA, with a tax of 30.
pub fn paid_on(number: Int) -> Payment {
  Payment {
    dividend: Dividend { fund: "ALPHA", date: day(number), gross: 100 },
    country: "US",
    currency: "USD",
    recorded: signed("val"),
    first_tax: 30,
    tax: 30,
    funds: Set.of(["ALPHA"]),
    revision: 0,
  }
}

// A line whose branch is written as "A/B".
pub fn line_on(path: Str, owner: Text?, gross: Int, tax: Int) -> Line {
  branch: List<Text> = path.split('/').map(fund => copy fund)
  Line { branch, owner, gross, percent: 30, tax, basis: :no_owner_certificate }
}

// A change that's made long after the rechecks that were scheduled at the epoch fell due. Use
// just one with a State, since a second would give out the same ids.
pub fn later_change() -> Tx { saved_state.fake_tx("", Moment.epoch() + 1h) }

// The server gives each recheck that's due a step in turn.
pub type Order = in_turns | newest_first

// Has `step` take the rechecks' steps until none is due. They all have to have ended by then.
pub fn work_off(
  edit state: State,
  edit tx: Tx,
  order: Order = :in_turns,
  step: fn(edit State, edit Tx, Int) = recheck.step,
) {
  loop {
    due = due_rechecks(state)
    newest = due.max() else break
    match order {
      :in_turns => for revision in due {
        if state.rechecks.get(revision)?.is_waiting() == false {
          step(edit state, edit tx, revision)
        }
      }
      :newest_first => step(edit state, edit tx, newest)
    }
  }

  expect state.rechecks.size() == 0
}

// The rechecks that the server would run, if their time had come.
pub fn due_rechecks(state: State) -> List<Int> { state.rechecks.all_by(it => it.due.index).keys() }
