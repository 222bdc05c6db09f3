// How a paper is shown, both to its fund and to the bank.
import json { Json }
import time { Date }
import ../paper { Certificate, Kind, Paper, Rejection, Signature, Status }

pub data PaperView is Json {
  id: Text,
  fund: Text,
  kind: Kind,
  from: Date,
  through: Date,
  certificate: Certificate?,
  status: Status,
  submitted: Signature,
  validated: Signature?,
  approved: Signature?,
  rejected: RejectionView?,
}

pub data RejectionView { by: Text, at: Moment, reason: Text }

pub fn PaperView.new(id: Str, paper: Paper) -> PaperView {
  PaperView {
    id,
    fund: paper.fund,
    kind: paper.content.kind(),
    from: paper.period.from,
    through: paper.period.through,
    certificate: if paper.content is :certificate(certificate) { certificate } else { none },
    status: paper.status(),
    submitted: paper.submitted,
    validated: paper.validated,
    approved: paper.approved,
    rejected: paper.rejected.map(rejection => RejectionView(rejection)),
  }
}

fn RejectionView.new(rejection: Rejection) -> RejectionView {
  Signature { by, at } = rejection.signed
  match rejection.objection {
    :remark(reason) => RejectionView { by, at, reason }
  }
}
