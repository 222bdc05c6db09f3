// How a paper is shown, both to its fund and to the bank.
import json { Json }
import time { Date }
import ../paper { Certificate, Circle, Gap, Kind, Paper, Rejection, Signature, Status }
import ../statement { Statement }

pub data PaperView is Json {
  id: Text,
  fund: Text,
  kind: Kind,
  from: Date,
  through: Date,
  certificate: Certificate?,
  statement: Statement?,  // Lists leave this out, since it can be large.
  status: Status,
  submitted: Signature,
  validated: Signature?,
  approved: Signature?,
  rejected: RejectionView?,
}

pub data RejectionView {
  reason: Text,
  signed: Signature? = none,
  circle: Circle? = none,
  revoked: Gap? = none,
}

pub fn PaperView.new(id: Str, paper: Paper) -> PaperView {
  PaperView {
    id,
    fund: paper.fund,
    kind: paper.content.kind(),
    from: paper.period.from,
    through: paper.period.through,
    certificate: if paper.content is :certificate(certificate) { certificate } else { none },
    statement: none,
    status: paper.status(),
    submitted: paper.submitted,
    validated: paper.validated,
    approved: paper.approved,
    rejected: paper.rejected.map(rejection => RejectionView(rejection)),
  }
}

pub fn PaperView.in_full(id: Str, paper: Paper) -> PaperView {
  var view = PaperView(id, paper)
  if paper.content is :statement(statement) { view.statement = statement.value }
  view
}

fn RejectionView.new(rejection: Rejection) -> RejectionView {
  match rejection {
    :by_analyst(signed, reason) => RejectionView { reason, signed }
    :circular(circle) => RejectionView { reason: "circular ownership", circle }
    :behind_revoked(gap) => RejectionView { reason: "a later paper was revoked", revoked: gap }
  }
}
