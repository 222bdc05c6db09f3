// The stored data, and the rules that every change to it has to pass.
import server/saved_state { Tx }
import server/store
import ./terms { Name }

pub const admin_role = 1

// An intermediary that the bank deals with.
pub data Fund { name: Name }

pub type State {
  pub funds: store.Table<Text, Fund> = store.Table(),  // by code
}

pub State is store.Tables

pub const database = saved_state.Database<State>.new()

pub State is saved_state.Stored {
  keeps_members = true

  fn rules(before: State, after: State, edit tx: Tx) {
    // A new table won't compile until it's listed here.
    State { funds } = after

    funds_by_admin =
      funds.all_changes(before.funds, (_, was, _) => { was is none and tx.role >= admin_role })
    tx.guard_rule("an admin registers a fund, and it stays", funds_by_admin)
  }
}
