// Analysts work through the papers that are waiting.
import error
import server/http { Request, Response }
import server/saved_state { Tx }
import server/verbs { Verbs }
import ../access { Analyst, Banker }
import ../circles
import ../correction { PaperCause }
import ../evidence { Papers }
import ../gaps
import ../headroom { Headroom }
import ../paper { Decision, Paper, Refusal, Signature, Status }
import ../recheck
import ../state { State, database }
import ./grounds { Grounds }
import ./paging { Page, Paging }
import ./paper_view { PaperView }

pub fn add_routes(edit router: http.Router<Text>) {
  router.read("GET /papers", list)
  router.write("POST /papers/:id/return", send_back)
  router.write("POST /papers/:id/revoke", revoke)

  // This searches for a circle, so it gets as long as a statement's submission does.
  router.with(http.Options { cpu: 2s }, group => {
    group.write("POST /papers/:id/validate", validate)
  })

  // So does this, which may also have to count the funds that it would add to each payment.
  router.with(http.Options { cpu: 60s }, group => {
    group.write("POST /papers/:id/approve", approve)
  })
}

data Queue is http.Query { status: Status = :submitted }

fn list(_: Banker, request: Request, queue: Queue, paging: Paging) -> Page<PaperView> {
  database.read(request, state => {
    papers = state.papers.all_with_key(it => it.status, queue.status.name)
    Page(papers.page(paging.from, paging.limit, (id, paper) => PaperView(id, paper)))
  })
}

fn validate(analyst: Analyst, request: Request, id: Str) -> Response {
  review(analyst, request, id, :validate)
}

fn approve(analyst: Analyst, request: Request, id: Str) -> Response {
  headroom = Headroom.measure(database.state())
  database.write(request, analyst.caller, (state, tx) => {
    paper = save_decision(edit state, tx, id, :approve)
    if paper.status() is :approved and paper.content.lists_funds() {
      headroom.check_late_funds(state)
    }

    http.json_of(200, PaperView(id, paper))
  })
}

fn send_back(analyst: Analyst, request: Request, id: Str, grounds: Grounds) -> Response {
  review(analyst, request, id, :send_back(grounds.reason))
}

fn revoke(analyst: Analyst, request: Request, id: Str, grounds: Grounds) -> Response {
  review(analyst, request, id, :revoke(grounds.reason))
}

fn review(analyst: Analyst, request: Request, id: Str, decision: Decision) -> Response {
  database.write(request, analyst.caller, (state, tx) => {
    http.json_of(200, PaperView(id, save_decision(edit state, tx, id, decision)))
  })
}

// Returns the paper as it now stands.
fn save_decision(edit state: State, tx: Tx, id: Str, decision: Decision) -> Paper {
  stored = error.found(state.papers.get(id))
  signed = Signature { by: tx.user_id, at: tx.now }
  paper = decided(state.papers, id, stored, decision, signed) catch refusal {
    fail to_error(refusal)
  }

  state.papers.put(id, paper)
  if paper.status() is :approved | :revoked {
    recheck.schedule(edit state, :paper(PaperCause { fund: paper.fund, id }), paper.period, tx.now)
  }

  paper
}

// Other papers may have been approved or revoked since this one was submitted, so it's checked at
// each step forward. It's returned instead if it has become circular, or would leave a gap.
fn decided(
  papers: Papers,
  id: Str,
  take stored: Paper,
  decision: Decision,
  signed: Signature,
) -> Paper {
  var paper = stored
  paper.decide(decision, signed)
  if decision is not :validate | :approve { return paper }

  if circles.find(papers, paper) is some(circle) {
    paper = stored
    paper.return_as_circular(circle)
  } else if gaps.find(papers, id, paper) is some(gap) {
    paper = stored
    paper.return_as_behind_revoked(gap)
  }

  paper
}

fn to_error(refusal: Refusal) -> error.Error {
  match refusal {
    :wrong_status(status) => error.conflict("the paper's status is {status}", code: "wrong_status")
    :same_analyst => error.forbidden("a second analyst has to approve it", code: "same_analyst")
  }
}
