// How a paper is shown, both to its fund and to the bank.
import json { Json }
import time { Date }
import ../paper { Certificate, Kind, Paper, Signature }

pub data PaperView is Json {
  id: Text,
  fund: Text,
  kind: Kind,
  from: Date,
  through: Date,
  certificate: Certificate?,
  submitted: Signature,
}

pub fn PaperView.new(id: Str, paper: Paper) -> PaperView {
  PaperView {
    id,
    fund: paper.fund,
    kind: paper.content.kind(),
    from: paper.period.from,
    through: paper.period.through,
    certificate: if paper.content is :certificate(certificate) { certificate } else { none },
    submitted: paper.submitted,
  }
}
