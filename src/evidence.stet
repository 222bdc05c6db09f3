// The table of papers, and which of them are in force on a date.
import time { Date }
import server/store
import ./entitlement
import ./paper { Certificate, Kind, Paper, daily_holders }
import ./statement { Statement }
import ./terms { Code, Country, Period }

// A paper's key is its id, so they're in the order in which they were submitted.
pub type Papers = store.Table<Text, Paper, store.InMemory, PaperIndexes>

pub data PaperIndexes {
  fund: store.Index<Text>,
  status: store.Index<Text>,                   // with their holders
  approved: store.Index<Subject>,              // This includes those that were revoked.
  submitted: store.Index<(Text, Text, Date)>,  // by fund, kind and day, with their holders
}

pub PaperIndexes is store.Indexes<Text, Paper> {
  fn add_keys(edit self, _id: Text, paper: Paper) {
    @fund.add(paper.fund)
    @status.add_amount(paper.status().name, paper.content.holders())
    if paper.approved is not none { @approved.add(subject_of(paper)) }
    @submitted.add_amount(quota_key(paper), paper.content.holders())
  }
}

// What a paper is about: its fund, its kind, and the owner's code or "". A paper replaces the
// earlier ones on its subject.
type Subject = (Text, Text, Text)

fn subject_of(paper: Paper) -> Subject {
  match paper.content {
    :certificate(certificate) => (paper.fund, Kind.certificate.name, certificate.owner else "")
    :statement(_) => (paper.fund, Kind.statement.name, "")
  }
}

spec fn is_candidate(paper: Paper, subject: Subject, date: Date) -> Bool {
  paper.approved is not none and subject_of(paper) == subject and paper.period.covers(date)
}

// Of the approved papers that cover a date, this is the one that was submitted last.
fn latest(papers: Papers, subject: Subject, date: Date) -> Paper? {
  claim if result is some(found) {
    is_candidate(found, subject, date) and any id: Text {
      identical(papers.row(id), some(found)) and every other: Text {
        if papers.row(other) is some(rival) and is_candidate(rival, subject, date) { other <= id }
      }
    }
  }

  claim if result is none {
    every id: Text {
      if papers.row(id) is some(stored) { not is_candidate(stored, subject, date) }
    }
  }

  for row in papers.all_with_key(it => it.approved, subject).reversed() {
    invariant every id: Text {
      if papers.row(id) is some(stored) and is_candidate(stored, subject, date) {
        _rest.rows_left().has(id)
      }
    }

    paper = row.value()
    if paper.period.covers(date) { return paper }
  }

  none
}

// If the latest paper was revoked then none is in force, since one analyst alone mustn't bring back
// the paper that it replaced.
fn in_force(papers: Papers, subject: Subject, date: Date) -> Paper? {
  paper = try latest(papers, subject, date)
  if paper.status() is :approved { paper } else { none }
}

// The certificate of one of a fund's owners, or with none, of the fund itself.
fn certificate_on(papers: Papers, fund: Str, owner: Code?, date: Date) -> Certificate? {
  claim result?.country == entitlement.residence(papers, fund, owner, date)

  paper = try in_force(papers, (fund, Kind.certificate.name, owner else ""), date)
  :certificate(certificate) = paper.content else panic("its subject is a certificate's")
  certificate
}

fn statement_on(papers: Papers, fund: Str, date: Date) -> Frozen<Statement>? {
  claim identical(result?.value, entitlement.holders(papers, fund, date))

  paper = try in_force(papers, (fund, Kind.statement.name, ""), date)
  :statement(statement) = paper.content else panic("its subject is a statement's")
  statement
}

// What's in force on one day. Finding a paper goes through those that came after it, and a fund may
// be on thousands of a payment's branches, so each answer is kept.
pub type Snapshot {
  pub readonly papers: read Papers,
  pub readonly date: Date,
  statements: Map<Text, Frozen<Statement>?> = Map(),
  residences: Map<(Text, Text?), Country?> = Map(),
}
  claim every fund, found in @statements {
    identical(found?.value, entitlement.holders(@papers, fund, @date))
  }

  claim every whose, found in @residences {
    found == entitlement.residence(@papers, whose.0, whose.1, @date)
  }

pub fn Snapshot.new(papers: Papers, date: Date) -> Snapshot { Snapshot { papers, date } }

pub fn Snapshot.statement(edit self, fund: Str) -> Frozen<Statement>? {
  claim identical(result?.value, entitlement.holders(@papers, fund, @date))

  if @statements.get(fund) is some(known) { return known }
  found = statement_on(@papers, fund, @date)
  @statements[fund] = found
  found
}

// The country on the certificate of one of a fund's owners, or with none, of the fund itself.
pub fn Snapshot.residence(edit self, fund: Str, owner: Code?) -> Country? {
  claim result == entitlement.residence(@papers, fund, owner, @date)

  if @residences.get((fund, owner)) is some(known) { return known }
  found = certificate_on(@papers, fund, owner, @date)?.country
  @residences[(fund, owner)] = found
  found
}

// A fund's approved statements, newest first. `statement_on` reads them from the table again at
// each call, so use this to ask about many days.
pub type History { spells: List<Spell> }

// There's no statement if it was revoked.
data Spell { period: Period, statement: Frozen<Statement>? }

pub spec fn History.is_true_to(self, papers: Papers, fund: Str) -> Bool {
  opaque
  every date: Date {
    identical(@statement_on(date)?.value, entitlement.holders(papers, fund, date))
  }
}

pub fn History.new(papers: Papers, fund: Str) -> History {
  claim result.is_true_to(papers, fund)

  subject: Subject = (fund, Kind.statement.name, "")
  var spells = List<Spell>()
  for row in papers.all_with_key(it => it.approved, subject).reversed() {
    invariant every date: Date {
      match spells.first_where(spell => spell.period.covers(date)) {
        some(spell) => identical(spell.statement?.value, entitlement.holders(papers, fund, date))
        none => every id: Text {
          if papers.row(id) is some(stored) and is_candidate(stored, subject, date) {
            _rest.rows_left().has(id)
          }
        }
      }
    }

    paper = row.value()
    :statement(statement) = paper.content else panic("its subject is a statement's")
    is_in_force = paper.status() is :approved
    spells.push(Spell {
      period: paper.period,
      statement: if is_in_force { statement } else { none },
    })
  }

  History { spells }
}

pub fn History.statement_on(self, date: Date) -> Frozen<Statement>? {
  spell = try @spells.first_where(spell => spell.period.covers(date))
  spell.statement
}

// An approved paper that was submitted after some other on its subject.
pub data Successor { id: Text, period: Period, is_revoked: Bool }

spec fn Successor.decides(self, papers: Papers, paper: Paper, date: Date) -> Bool {
  entitlement.is_latest(papers, @id, paper.fund, entitlement.topic_of(paper), date)
    and @is_revoked == (papers.row(@id)?.rejected is not none)
}

proof fn same_subject_is_same_topic(a: Paper, b: Paper) {
  require subject_of(a) == subject_of(b)
  claim a.fund == b.fund and entitlement.topic_of(a) == entitlement.topic_of(b)
}

// The successors of the paper with this id, newest first.
pub fn successors(papers: Papers, id: Str, paper: Paper) -> List<Successor> {
  claim every date: Date {
    match result.first_where(later => later.period.covers(date)) {
      some(later) => later.id > id and later.decides(papers, paper, date)
      none => every other: Text {
        if papers.row(other) is some(rival)
            and entitlement.was_approved(rival, paper.fund, entitlement.topic_of(paper), date) {
          other <= id
        }
      }
    }
  }

  subject = subject_of(paper)
  var found = List<Successor>()
  for row in papers.all_with_key(it => it.approved, subject).reversed() {
    invariant every date: Date {
      match found.first_where(later => later.period.covers(date)) {
        some(later) => later.id > id and later.decides(papers, paper, date)
        none => every other: Text {
          if papers.row(other) is some(rival) and is_candidate(rival, subject, date) {
            _rest.rows_left().has(other)
          }
        }
      }
    }

    if row.key() <= id { break }
    later = row.value()
    proof same_subject_is_same_topic(later, paper)
    found.push(Successor {
      id: row.key(),
      period: later.period,
      is_revoked: later.status() is :revoked,
    })
  }

  found
}

pub spec fn is_statement_during(paper: Paper, fund: Str, period: Period) -> Bool {
  paper.fund == fund
    and paper.content is :statement(_)
    and paper.approved is not none
    and paper.period.from <= period.through
    and period.from <= paper.period.through
}

// The fund's statements that may affect what's in force during a period, even by being revoked.
pub fn statements_during(papers: Papers, fund: Str, period: Period) -> List<Paper> {
  claim every id: Text {
    if papers.row(id) is some(stored) and is_statement_during(stored, fund, period) {
      any paper in result { identical(paper, stored) }
    }
  }

  all = papers.all_with_key(it => it.approved, (fund, Kind.statement.name, "")).values()
  all.filter(paper => paper.period.overlaps(period))
}

fn quota_key(paper: Paper) -> (Text, Text, Date) {
  (paper.fund, paper.content.kind().name, time.date(paper.submitted.at))
}

// Whether this paper fits in its fund's quotas for today.
pub fn has_room_for(papers: Papers, paper: Paper) -> Bool {
  key = quota_key(paper)
  papers.count_by(it => it.submitted, key) < paper.content.kind().daily_quota
    and papers.sum_by(it => it.submitted, key) + paper.content.holders() <= daily_holders
}
