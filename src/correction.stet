// A correction cancels some lines of a breakdown, and issues others in their place.
import json { Json }
import time { Date }
import server/store
import ./breakdown { Line }
import ./entitlement
import ./flows
import ./ledger
import ./packing { PackedLine }

// A change to the evidence: a paper that was approved or revoked, or a rate table that was set.
pub type Cause = paper(PaperCause) | rates(RatesCause)
pub data PaperCause { fund: Text, id: Text }
pub data RatesCause { country: Text, from: Date }
pub Cause is Json { tag = :member("type") }

// `causes` has each change that could have affected the payment while its recheck was pending.
pub data Correction {
  payment: Text,
  at: Moment,
  causes: List<Cause>,
  canceled: List<PackedLine>,
  issued: List<PackedLine>,
}

// By id, so they're in the order in which they were made.
pub type Corrections = store.Table<Text, Correction, store.OnDisk, CorrectionIndexes>

// `fund` is worked out from the lines, so it also finds corrections that an earlier version saved.
pub data CorrectionIndexes { payment: store.Index<Text>, fund: store.Index<Text> }

pub CorrectionIndexes is store.Indexes<Text, Correction> {
  fn add_keys(edit self, _id: Text, correction: Correction) {
    @payment.add(correction.payment)
    for fund in flows.funds_changed(correction.canceled, correction.issued) { @fund.add(fund) }
  }
}

// This is negative for a refund.
pub fn Correction.tax_change(self) -> Int {
  @issued.sum(line => Int(line.tax)) - @canceled.sum(line => Int(line.tax))
}

// Returns the lines to cancel and the lines to issue, when a breakdown changes.
pub fn between(was: [Line], now: [Line]) -> (List<Line>, List<Line>) {
  claim if entitlement.has_no_repeats(was) and entitlement.has_no_repeats(now) {
    ledger.corrects(result.0, result.1, was, now)
  }

  proof ledger.moved_lines_correct(was, now)
  (lines_not_in(was, now), lines_not_in(now, was))
}

// Returns the lines whose money `others` doesn't have. A line whose basis alone differs isn't one
// of them, and nor is one with nothing in it.
fn lines_not_in(lines: [Line], others: [Line]) -> List<Line> {
  claim identical(result, ledger.moved(lines, others))

  kept = Set.of(others.map(line => posting(line)))
  prove every line in lines { kept.has(posting(line)) == ledger.has_posting(others, line) }
  lines.filter(line => line.gross > 0 and not kept.has(posting(line)))
}

fn posting(line: Line) -> ([Text], Text?, Int, Int) {
  (line.branch, line.owner, line.gross, line.tax)
}
