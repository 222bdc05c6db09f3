// The register of funds, which an admin keeps.
import error
import json { Json }
import server/http { Created, Reply, Request, Response, Staff }
import server/verbs { Verbs }
import ../state { database, Fund }
import ../terms { Code, Name }

pub fn add_routes(edit router: http.Router<Text>) { router.write("POST /funds", register) }

data FundEntry is Json { code: Code, name: Name }

fn register(admin: Staff<Text>, request: Request, new: FundEntry) -> Response {
  database.write(request, admin, (state, _) => {
    if state.funds.has(new.code) { fail error.conflict("a fund has that code", code: "taken") }
    state.funds.insert(new.code, Fund { name: new.name })
    Created(new).respond()
  })
}
