// Proves that the paper, the part of a payment or the correction that a fund is shown, or the
// refusal that it gets, doesn't depend on who another fund's owners are, or on who voided a payment
// and why. Nothing calls this code.
import error
import ./breakdown { Line }
import ./correction { Correction }
import ./packing
import ./paper { Paper }
import ./payment { Voiding }
import ./routes/fund_corrections
import ./routes/fund_payments
import ./routes/submissions
import ./state { State }

type Outcome<T> = replied(T) | refused(error.Error)

inline fn outcome<T: Owned>(reply: fn() -> T fails error.Error) -> Outcome<T> {
  :replied(reply() catch refusal { return :refused(refusal) })
}

// Adding another fund's paper, or changing one in any way, makes no difference.
pub fn others_papers_are_hidden(
  edit state: State,
  fund: Str,
  asked: Str,
  id: Str,
  take other: Paper,
) -> ProofOnly<Bool> fails nothing {
  claim result

  if other.fund == fund or state.papers.get(id)?.fund == fund { return proof_only(true) }
  paper = outcome(() => submissions.paper_of(state, fund, asked))
  part = outcome(() => fund_payments.visible_to(state, fund, asked))
  state.papers.put(id, other)
  paper_after = outcome(() => submissions.paper_of(state, fund, asked))
  part_after = outcome(() => fund_payments.visible_to(state, fund, asked))
  proof_only(identical(paper, paper_after) and identical(part, part_after))
}

// Changing the owner, the rate or the basis of another fund's line makes no difference. Its amounts
// may, since a fund sees a total for each fund that it holds for.
pub fn others_owners_are_hidden(
  edit state: State,
  fund: Str,
  asked: Str,
  reference: Str,
  at: Size,
  other: Line,
) -> ProofOnly<Bool> fails nothing {
  claim result

  if not state.breakdowns.has(reference) { return proof_only(true) }
  var lines = packing.unpack(state.packed_lines(reference))
  line = lines.get(at) else return proof_only(true)
  if line.branch.last() == fund { return proof_only(true) }
  paper = outcome(() => submissions.paper_of(state, fund, asked))
  part = outcome(() => fund_payments.visible_to(state, fund, asked))
  lines[at] = Line { ..line, owner: other.owner, percent: other.percent, basis: other.basis }
  state.breakdowns.put(reference, packing.pack(lines))
  paper_after = outcome(() => submissions.paper_of(state, fund, asked))
  part_after = outcome(() => fund_payments.visible_to(state, fund, asked))
  proof_only(identical(paper, paper_after) and identical(part, part_after))
}

// The same goes for a line that a correction cancels or issues.
pub fn others_corrected_owners_are_hidden(
  fund: Str,
  take made: Correction,
  is_issued: Bool,
  at: Size,
  other: Line,
) -> ProofOnly<Bool> {
  claim result

  var lines = packing.unpack(if is_issued { made.issued } else { made.canceled })
  line = lines.get(at) else return proof_only(true)
  if line.branch.last() == fund { return proof_only(true) }
  item = fund_corrections.visible_to(fund, made)
  lines[at] = Line { ..line, owner: other.owner, percent: other.percent, basis: other.basis }
  if is_issued { made.issued = packing.pack(lines) } else { made.canceled = packing.pack(lines) }
  item_after = fund_corrections.visible_to(fund, made)
  proof_only(identical(item, item_after))
}

// Changing who voided a payment, when or why makes no difference.
pub fn voiding_is_hidden(
  edit state: State,
  fund: Str,
  asked: Str,
  reference: Str,
  other: Voiding,
) -> ProofOnly<Bool> fails nothing {
  claim result

  var paid = state.payments.get(reference) else return proof_only(true)
  if paid.voided is none { return proof_only(true) }
  part = outcome(() => fund_payments.visible_to(state, fund, asked))
  paid.voided = other
  state.payments.put(reference, paid)
  part_after = outcome(() => fund_payments.visible_to(state, fund, asked))
  proof_only(identical(part, part_after))
}
