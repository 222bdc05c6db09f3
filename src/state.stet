// The stored data, and the rules that every change to it has to pass.
import server/saved_state { Tx }
import server/store
import ./circles
import ./evidence { Papers }
import ./paper { Signature }
import ./rates { RateTables }
import ./terms { Name }

pub const admin_role = 1

// An intermediary that the bank deals with.
pub data Fund { name: Name }

// What a member does. An analyst works for the bank, and an agent for one fund. An admin is
// neither.
pub type Position = analyst | agent(fund: Text)

pub type State {
  pub funds: store.Table<Text, Fund> = store.Table(),          // by code
  pub positions: store.Table<Text, Position> = store.Table(),  // by member
  pub papers: Papers = store.Table(),
  pub rates: RateTables = store.Table(),
}

pub State is store.Tables

pub const database = saved_state.Database<State>.new()

pub fn State.is_analyst(self, member_id: Str) -> Bool {
  @positions.get(member_id) == some(:analyst)
}

pub fn State.is_agent(self, member_id: Str, fund: Str) -> Bool {
  @positions.get(member_id) is some(:agent(own)) and own == fund
}

// Whether this user may change one of a review's signatures from `was` to `now`.
fn State.may_sign(self, user_id: Str, was: Signature?, now: Signature?) -> Bool {
  was == now or (was is none and now?.by == user_id and @is_analyst(user_id))
}

pub State is saved_state.Stored {
  keeps_members = true

  fn rules(before: State, after: State, edit tx: Tx) {
    // A new table won't compile until it's listed here.
    State { funds, positions, papers, rates } = after

    funds_by_admin =
      funds.all_changes(before.funds, (_, was, _) => { was is none and tx.role >= admin_role })
    tx.guard_rule("an admin registers a fund, and it stays", funds_by_admin)

    // So nobody can submit a paper for a fund, and then review it for the bank.
    positions_by_admin = positions.all_changes(before.positions, (id, was, _) => {
      was is none and tx.role >= admin_role and id != tx.user_id
    })

    tx.guard_rule("an admin gives someone else a position, and it stays", positions_by_admin)

    own_papers = papers.all_changes(before.papers, (_, was, now) => match (was, now) {
      (none, some(paper)) =>
        paper.submitted.by == tx.user_id and before.is_agent(tx.user_id, paper.fund)
      else => true
    })

    tx.guard_rule("only a fund's agent submits its papers", own_papers)

    papers_stay = papers.all_changes(before.papers, (_, was, now) => match (was, now) {
      (some(first), some(second)) => first.fund == second.fund
        and first.period == second.period
        and first.content == second.content
        and first.submitted == second.submitted
      else => was is none
    })

    tx.guard_rule("what was submitted never changes", papers_stay)

    own_signatures = papers.all_changes(before.papers, (_, was, now) => {
      before.may_sign(tx.user_id, was?.validated, now?.validated)
        and before.may_sign(tx.user_id, was?.approved, now?.approved)
        and before.may_sign(tx.user_id, was?.rejected?.signature(), now?.rejected?.signature())
    })

    tx.guard_rule("only an analyst signs, in their own name and for good", own_signatures)

    rejections_stay = papers.all_changes(before.papers, (_, was, _) => was?.rejected is none)
    tx.guard_rule("a paper that was returned or revoked is final", rejections_stay)

    no_circles = papers.all_changes(before.papers, (_, _, now) => {
      if now is some(paper) and paper.status() is :approved {
        circles.find(papers, paper) is none
      } else {
        true
      }
    })

    tx.guard_rule("a circular statement isn't approved", no_circles)

    rates_by_admin =
      rates.all_changes(before.rates, (_, _, now) => now is not none and tx.role >= admin_role)
    tx.guard_rule("only an admin sets rates, and no table is removed", rates_by_admin)
  }
}
