// Who may call a route. A handler's first parameter is one of these, or `http.Staff` for an admin.
import error
import server/http { SignedIn }
import server/verbs { NoDatabase }
import ./state { admin_role, database }

// Anyone who works for the bank, as an admin or an analyst. They may read everything.
pub check Banker {}

pub Banker is verbs.Caller<Text> {
  checks = ["works for the bank"]
  fn admit(take by: SignedIn<Text>, _given: (), edit _tx: NoDatabase) -> Banker {
    if not is_banker(by) { fail error.forbidden("only the bank may do that") }
    Banker {}
  }
}

fn is_banker(caller: SignedIn<Text>) -> Bool {
  caller.role >= admin_role or database.state().is_analyst(caller.id)
}
