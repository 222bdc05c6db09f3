// A fund's agents submit its papers, and follow what becomes of them.
import error
import json { Json }
import time { Date }
import server/http { Created, Reply, Request, Response }
import server/verbs { Verbs }
import ../access { Agent, FundReader }
import ../circles
import ../evidence { Papers }
import ../headroom { Headroom }
import ../paper { Certificate, Content, Paper, Signature }
import ../state { State, database }
import ../statement { Fault, Holding, Statement, Units, max_holders }
import ../terms { Code, Country, Name, Period }
import ./paging { Page, Paging }
import ./paper_view { PaperView }

pub fn add_routes(edit router: http.Router<Text>) {
  router.write("POST /funds/:fund/certificates", submit_certificate)
  router.with(http.Options { max_body: 4_000_000, cpu: 2s }, group => {
    group.write("POST /funds/:fund/statements", submit_statement)
  })

  router.read("GET /funds/:fund/papers", list)
  router.read("GET /funds/:fund/papers/:id", show)
}

data NewCertificate is Json {
  owner: Code?,
  name: Name,
  country: Country,
  serial: Name,
  from: Date,
  through: Date,
}

fn submit_certificate(agent: Agent, request: Request, new: NewCertificate) -> Response {
  NewCertificate { owner, name, country, serial, from, through } = new
  submit(
    agent,
    request,
    period(from, through),
    :certificate(Certificate { owner, name, country, serial }),
  )
}

data NewStatement is Json {
  total_units: Units,
  funds: List<Holding> = [],
  owners: List<Holding> = [],
  from: Date,
  through: Date,
}

fn submit_statement(agent: Agent, request: Request, new: NewStatement) -> Response {
  statement = Statement(new.total_units, new.funds, new.owners) catch fault { fail to_error(fault) }

  // A fund is never removed, so this can be checked before the change.
  state = database.state()
  if new.funds.find_where(holding => not state.funds.has(holding.code)) is some(at) {
    unknown = error.bad_request("isn't a registered fund", code: "unknown_fund")
    fail error.with_field(unknown, "funds[{at}].code")
  }

  submit(agent, request, period(new.from, new.through), :statement(Frozen.of(statement)))
}

fn to_error(fault: Fault) -> error.Error {
  match fault {
    :too_many_holders =>
      error.bad_request("there are over {max_holders} holders", code: "too_many_holders")
    :listed_twice => error.bad_request("a holder is listed twice", code: "listed_twice")
    :over_total => error.bad_request("the holders have more than total_units", code: "over_total")
  }
}

fn period(from: Date, through: Date) -> Period {
  if through < from {
    fail error.with_field(error.bad_request("can't be before from"), "through")
  }

  Period { from, through }
}

fn submit(agent: Agent, request: Request, valid: Period, content: Content) -> Response {
  headroom = Headroom.measure(database.state())
  database.write(request, agent.caller, (state, tx) => {
    submitted = Signature { by: tx.user_id, at: tx.now }
    var paper = Paper(agent.fund, valid, content, submitted)
    if not evidence.has_room_for(state.papers, paper) {
      fail error.new(429, "the fund has submitted too many of those today", code: "over_quota")
    }

    if circles.find(state.papers, paper) is some(circle) { paper.return_as_circular(circle) }
    id = tx.new_id()
    state.papers.insert(id, paper)
    headroom.check(state)
    Created(PaperView(id, paper)).respond()
  })
}

fn list(reader: FundReader, request: Request, paging: Paging) -> Page<PaperView> {
  database.read(request, state => papers_of(state.papers, reader.fund, paging))
}

fn papers_of(papers: Papers, fund: Str, paging: Paging) -> Page<PaperView> {
  claim every view in result.items { view.fund == fund }

  own = papers.all_with_key(it => it.fund, fund)
  Page(own.page(paging.from, paging.limit, (id, paper) => PaperView(id, paper)))
}

fn show(reader: FundReader, id: Str) -> PaperView { paper_of(database.state(), reader.fund, id) }

// privacy.stet proves what this keeps from other funds, so put any new logic here.
pub fn paper_of(state: State, fund: Str, id: Str) -> PaperView {
  claim succeeds == (state.papers.row(id) is some(stored) and stored.fund == fund)

  paper = error.found(state.papers.get(id))
  if paper.fund != fund { fail error.not_found() }
  PaperView.in_full(id, paper)
}
