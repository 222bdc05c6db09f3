// Who may call a route. A handler's first parameter is one of these, or `http.Staff` for an admin.
import error
import server/http { SignedIn }
import server/verbs { NoDatabase }
import ./state { admin_role, database }

// Anyone who works for the bank, as an admin or an analyst. They may read everything.
pub check Banker {}

pub Banker is verbs.Caller<Text> {
  checks = ["works for the bank"]
  fn admit(take by: SignedIn<Text>, _given: (), edit _tx: NoDatabase) -> Banker {
    if not is_banker(by) { fail error.forbidden("only the bank may do that") }
    Banker {}
  }
}

// An admin isn't an analyst.
pub check Analyst { pub readonly caller: SignedIn<Text> }

pub Analyst is verbs.Caller<Text> {
  checks = ["is an analyst"]
  fn admit(take by: SignedIn<Text>, _given: (), edit _tx: NoDatabase) -> Analyst {
    if not database.state().is_analyst(by.id) {
      fail error.forbidden("only an analyst may do that")
    }

    Analyst { caller: by }
  }
}

data InFund { fund: Text }

// An agent of the fund in the path.
pub check Agent { pub readonly caller: SignedIn<Text>, pub readonly fund: Text }

pub Agent is verbs.Caller<Text> {
  checks = ["is the fund's agent"]
  fn admit(take by: SignedIn<Text>, given: InFund, edit _tx: NoDatabase) -> Agent {
    if not database.state().is_agent(by.id, given.fund) {
      fail error.forbidden("only the fund's agents may do that")
    }

    Agent { caller: by, fund: given.fund }
  }
}

// Someone who may read about the fund in the path. To other funds, it doesn't exist.
pub check FundReader { pub readonly fund: Text }

pub FundReader is verbs.Caller<Text> {
  checks = ["is the fund's agent, or works for the bank"]
  fn admit(take by: SignedIn<Text>, given: InFund, edit _tx: NoDatabase) -> FundReader {
    state = database.state()
    may_read = state.is_agent(by.id, given.fund) or is_banker(by)
    if not (may_read and state.funds.has(given.fund)) { fail error.not_found() }
    FundReader { fund: given.fund }
  }
}

fn is_banker(caller: SignedIn<Text>) -> Bool {
  caller.role >= admin_role or database.state().is_analyst(caller.id)
}
