// The register of funds, which an admin keeps.
import error
import json { Json }
import server/http { Created, Reply, Request, Response, Staff }
import server/verbs { Verbs }
import ../access { Banker }
import ./paging { Page, Paging }
import ../state { database, Fund }
import ../terms { Code, Name }

pub fn add_routes(edit router: http.Router<Text>) {
  router.write("POST /funds", register)
  router.read("GET /funds", list)
}

data FundEntry is Json { code: Code, name: Name }

fn register(admin: Staff<Text>, request: Request, new: FundEntry) -> Response {
  database.write(request, admin, (state, _) => {
    if state.funds.has(new.code) { fail error.conflict("a fund has that code", code: "taken") }
    state.funds.insert(new.code, Fund { name: new.name })
    Created(new).respond()
  })
}

fn list(_: Banker, request: Request, paging: Paging) -> Page<FundEntry> {
  database.read(request, state => {
    Page(state.funds.all()
      .page(paging.from, paging.limit, (code, fund) => { FundEntry { code, name: fund.name } }))
  })
}
