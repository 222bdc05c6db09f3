// The stored data.
import server/saved_state { Tx }
import server/store
import ./breakdown { Line }
import ./correction { Corrections }
import ./entitlement
import ./evidence { Papers }
import ./filing { Entry, Filings, Reported }
import ./freshness
import ./invariants
import ./ledger
import ./ownership
import ./packing { PackedLine }
import ./payment { Payments }
import ./rates { RateTables }
import ./recheck { Rechecks }
import ./tax_account
import ./terms { Name }

// This is the first admin's role, and each later one has a higher one.
pub const admin_role = 1

// An intermediary that the bank deals with.
pub data Fund { name: Name }

// What a member does. An analyst works for the bank, and an agent for one fund. An admin is
// neither.
pub type Position = analyst | agent(fund: Text)

pub type State {
  pub funds: store.Table<Text, Fund> = store.Table(),          // by code
  pub positions: store.Table<Text, Position> = store.Table(),  // by member
  pub papers: Papers = store.Table(),
  pub rates: RateTables = store.Table(),
  pub payments: Payments = store.Table(),
  pub breakdowns: store.Table<Text, List<PackedLine>, store.OnDisk> = store.Table(),  // by payment
  pub corrections: Corrections = store.Table(),
  pub rechecks: Rechecks = store.Table(),
  pub revision: Int = 0,  // How many times the evidence has changed.
  pub filings: Filings = store.Table(),
  pub entries: store.Table<filing.Key, List<Entry>, store.OnDisk> = store.Table(),  // by filing
  pub reported: store.Table<Text, Reported> = store.Table(),  // by payment, once it has been filed
}

pub State is store.Tables

pub const database = saved_state.Database<State>.new()

pub fn State.is_analyst(self, member_id: Str) -> Bool {
  @positions.get(member_id) == some(:analyst)
}

pub fn State.is_agent(self, member_id: Str, fund: Str) -> Bool {
  @positions.get(member_id) is some(:agent(own)) and own == fund
}

pub spec fn State.saved_lines(self, reference: Str) -> [Line]? {
  packing.unpacked(try @breakdowns.row(reference))
}

// The current breakdown of a payment that exists.
pub fn State.packed_lines(self, reference: Str) -> List<PackedLine> {
  claim identical(@breakdowns.row(reference), some(result))

  @breakdowns.get(reference) else panic("a payment is saved with its breakdown")
}

pub State is saved_state.Stored {
  keeps_members = true

  fn rules(before: State, after: State, edit tx: Tx) {
    invariants.guard(before, after, edit tx)

    // These never run. They're proved of every route and job, including any that's added later.
    if not tx.skips_proof {
      // By `safe_change_makes_no_circle`, no fund ever comes to own itself.
      proved require ownership.is_safe_change(before.papers, after.papers)

      // Nobody is told that a paper is approved while one of its days has no paper in force.
      proved require entitlement.approvals_leave_no_gap(before.papers, after.papers)

      // By `safe_change_stays_fresh`, a saved breakdown is right unless a recheck is pending.
      proved require freshness.is_safe_change(before, after)

      // A rate table bears only on the payments whose dates it applies to.
      proved require freshness.tables_keep_to_their_days(before, after)

      // So a payment's first breakdown with its corrections gives each owner's current amounts.
      proved require if ledger.has_no_repeats(before) { ledger.is_safe_change(before, after) }

      // By `every_cent_is_filed_once` and `dues_balance`, each country is paid just its tax.
      proved require tax_account.is_safe_change(before, after)
    }
  }
}

pub proof fn new_state_has_no_circle() { claim ownership.has_no_circle(State {}.papers) }
