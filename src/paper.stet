// The papers that funds submit, and the steps of their review.
import json { Json }
import time { Date }
import server/store
import ./statement { Statement }
import ./terms { Code, Country, Name, Period }

// A residence certificate for one of the fund's individual owners, or with no `owner`, for the fund
// itself. `serial` is the number that the tax office gave it.
pub data Certificate is Json { owner: Code?, name: Name, country: Country, serial: Name }

// A statement can be large, so copies of a paper share it.
pub type Content = certificate(Certificate) | statement(Frozen<Statement>)

pub table Kind | daily_quota: Int {
  certificate  | 50_000
  statement    | 500
}

// Papers stay in memory, so there's also a limit on what a fund's statements list in a day.
pub const daily_holders = 250_000

pub fn Content.holders(self) -> Size {
  if self is :statement(statement) { statement.funds.size + statement.owners.size } else { 0 }
}

pub fn Content.lists_funds(self) -> Bool {
  self is :statement(statement) and not statement.funds.is_empty()
}

pub fn Content.kind(self) -> Kind {
  match self {
    :certificate(_) => :certificate
    :statement(_) => :statement
  }
}

pub data Signature is Json { by: Text, at: Moment }

pub type Remark = Text
  where it.size <= 1_000 and not it.is_blank(), "must be 1 to 1,000 bytes of text"

// On this day, the statement's holder leads back to the fund. The funds in between aren't named,
// since their holders are their own business.
pub data Circle is Json { holder: Text, on: Date }

// On this day no paper would be in force, since a later one with this id was revoked.
pub data Gap is Json { on: Date, paper: Text }

pub type Rejection = by_analyst(Signature, Remark) | circular(Circle) | behind_revoked(Gap)

pub fn Rejection.signature(self) -> Signature? {
  if self is :by_analyst(signed, _) { signed } else { none }
}

// A paper that's rejected after its approval is revoked, and any other is returned.
pub type Paper {
  pub readonly fund: Text,
  pub readonly period: Period,
  pub readonly content: Content,
  pub readonly submitted: Signature,
  pub readonly validated: Signature? = none,
  pub readonly approved: Signature? = none,
  pub readonly rejected: Rejection? = none,
}
  // It takes two different people to approve a paper.
  claim if @approved is some(second) { @validated is some(first) and first.by != second.by }

pub Paper is store.Row
pub Paper is Equal

pub fn Paper.new(fund: Str, period: Period, take content: Content, submitted: Signature) -> Paper {
  Paper { fund, period, content, submitted }
}

pub type Status = submitted | validated | approved | returned | revoked

pub fn Paper.status(self) -> Status {
  match (@validated, @approved, @rejected) {
    (_, some(_), some(_)) => :revoked
    (_, none, some(_)) => :returned
    (_, some(_), none) => :approved
    (some(_), none, none) => :validated
    (none, none, none) => :submitted
  }
}

pub type Decision = validate | approve | send_back(Remark) | revoke(Remark)
pub type Refusal = wrong_status(Status) | same_analyst

pub fn Paper.decide(edit self, decision: Decision, signed: Signature) {
  claim if fails { self == old self }

  match (decision, @status()) {
    (:validate, :submitted) => @validated = signed
    (:approve, :validated) => {
      if @validated?.by == signed.by { fail Refusal.same_analyst }
      @approved = signed
    }
    (:send_back(remark), :submitted | :validated) | (:revoke(remark), :approved) =>
      @rejected = :by_analyst(signed, remark)
    (_, status) => fail Refusal.wrong_status(status)
  }
}

pub fn Paper.return_as_circular(edit self, circle: Circle) {
  require @status() is :submitted | :validated

  @rejected = :circular(circle)
}

pub fn Paper.return_as_behind_revoked(edit self, gap: Gap) {
  require @status() is :submitted | :validated

  @rejected = :behind_revoked(gap)
}
