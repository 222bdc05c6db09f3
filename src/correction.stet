// A correction cancels some lines of a breakdown, and issues others in their place.
import json { Json }
import time { Date }
import server/store
import ./breakdown { Line }

// A change to the evidence: a paper that was approved or revoked, or a rate table that was set.
pub type Cause = paper(PaperCause) | rates(RatesCause)
pub data PaperCause { fund: Text, id: Text }
pub data RatesCause { country: Text, from: Date }
pub Cause is Json { tag = :member("type") }

// `causes` has each change that could have affected the payment since it was last worked out.
pub data Correction {
  payment: Text,
  at: Moment,
  causes: List<Cause>,
  canceled: List<Line>,
  issued: List<Line>,
}

// By id, so they're in the order in which they were made.
pub type Corrections = store.Table<Text, Correction, store.OnDisk, CorrectionIndexes>

pub data CorrectionIndexes { payment: store.Index<Text> }

pub CorrectionIndexes is store.Indexes<Text, Correction> {
  fn add_keys(edit self, _id: Text, correction: Correction) { @payment.add(correction.payment) }
}

// This is negative for a refund.
pub fn Correction.tax_change(self) -> Int {
  @issued.sum(line => Int(line.tax)) - @canceled.sum(line => Int(line.tax))
}

// Returns the lines whose money `others` doesn't have. A line whose basis alone differs isn't one
// of them, and nor is one with nothing in it.
pub fn lines_not_in(lines: [Line], others: [Line]) -> List<Line> {
  kept = Set.of(others.map(line => posting(line)))
  lines.filter(line => line.gross > 0 and not kept.has(posting(line)))
}

fn posting(line: Line) -> (List<Text>, Text, Int, Int) {
  (line.branch, line.owner else "", line.gross, line.tax)
}
