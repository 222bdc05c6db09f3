// A correction cancels some lines of a breakdown, and issues others in their place.
import json { Json }
import time { Date }
import server/store
import ./breakdown { Line }
import ./entitlement
import ./flows
import ./ledger
import ./packing { PackedLine, unpacked }

// A change to the evidence: a paper that was approved or revoked, or a rate table that was set.
pub type Cause = paper(PaperCause) | rates(RatesCause)
pub data PaperCause { fund: Text, id: Text }
pub data RatesCause { country: Text, from: Date }
pub Cause is Json { tag = :member("type") }

// `causes` has each change that could have affected the payment while its recheck was pending.
pub data Correction {
  payment: Text,
  at: Moment,
  causes: List<Cause>,
  canceled: List<PackedLine>,
  issued: List<PackedLine>,
}

// By id, so they're in the order in which they were made.
pub type Corrections = store.Table<Text, Correction, store.OnDisk, CorrectionIndexes>

// `fund` is worked out from the lines, so it also finds corrections that an earlier version saved.
pub data CorrectionIndexes { payment: store.Index<Text>, fund: store.Index<Text> }

pub CorrectionIndexes is store.Indexes<Text, Correction> {
  fn add_keys(edit self, _id: Text, correction: Correction) {
    @payment.add(correction.payment)
    for fund in flows.funds_changed(correction.canceled, correction.issued) { @fund.add(fund) }
  }
}

// This is negative for a refund.
pub fn Correction.tax_change(self) -> Int {
  @issued.sum(line => Int(line.tax)) - @canceled.sum(line => Int(line.tax))
}

// Returns the lines to cancel and the lines to issue, when a breakdown changes. Just one of the two
// is unpacked at a time.
pub fn between(
  take was: List<PackedLine>,
  now: [PackedLine],
) -> (List<PackedLine>, List<PackedLine>) {
  claim if entitlement.has_no_repeats(unpacked(old was))
      and entitlement.has_no_repeats(unpacked(now)) {
    ledger.corrects(unpacked(result.0), unpacked(result.1), unpacked(old was), unpacked(now))
  }

  proof ledger.moved_lines_correct(unpacked(was), unpacked(now))
  canceled = lines_not_in(was, packing.unpack(now))
  earlier = packing.unpack(was)
  _ = take was
  (canceled, lines_not_in(now, earlier))
}

// Returns the lines whose money `others` doesn't have. A line whose basis alone differs isn't one
// of them, and nor is one with nothing in it.
fn lines_not_in(lines: [PackedLine], others: [Line]) -> List<PackedLine> {
  claim identical(unpacked(result), ledger.moved(unpacked(lines), others))

  kept = Set.of(others.map(line => posting(line)))
  prove every line in unpacked(lines) {
    kept.has(posting(line)) == ledger.has_posting(others, line)
  }

  packing.filter_unpacked(lines, line => line.gross > 0 and not kept.has(posting(line)))
}

fn posting(line: Line) -> ([Text], Text?, Int, Int) {
  (line.branch, line.owner, line.gross, line.tax)
}
