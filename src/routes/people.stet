// An admin invites analysts and funds' agents, and dismisses them. Each chooses their own password.
// Admins are added as the server starts, and one may dismiss those who were added before them.
import error
import json { Json }
import server/auth
import server/http { Request, Response, Staff }
import server/members { Member }
import server/password_reset
import server/verbs { Verbs }
import ../access { Banker }
import ../state { Position, admin_role, database }
import ./paging { Page, Paging }

pub fn add_routes(edit router: http.Router<Text>) {
  router.write("POST /analysts", invite_analyst)
  router.write("POST /funds/:fund/agents", invite_agent)
  router.read("GET /people", list)
  router.write("DELETE /people/:id", dismiss)
}

// The library lets staff dismiss only those with a lower role, so a new admin gets a higher one
// than anyone before. It adds nobody for a name that it has had, and warns unless they have that
// role.
pub fn add_admin_from_env() {
  admins = database.members().list().items.filter(member => member.role >= admin_role)
  role = match admins.first_where(admin => admin.name == Env.get("ADMIN_NAME")) {
    some(named) => named.role
    none => admins.map(admin => admin.role + 1).max() else admin_role
  }

  members.add_admin_from_env("ADMIN_NAME", "ADMIN_PASSWORD", database, role)
}

data Invitee is Json { name: Text }

fn invite_analyst(admin: Staff<Text>, request: Request, invitee: Invitee) -> Response {
  invite(admin, request, invitee.name, :analyst)
}

fn invite_agent(admin: Staff<Text>, request: Request, fund: Str, invitee: Invitee) -> Response {
  invite(admin, request, invitee.name, :agent(fund))
}

// Someone who hasn't joined yet can be invited again, to replace a code that was lost.
fn invite(admin: Staff<Text>, request: Request, name: Str, position: Position) -> Response {
  code = auth.new_token()
  database.write(request, admin, (state, tx) => {
    if position is :agent(fund) and not state.funds.has(fund) { fail error.not_found() }
    member = password_reset.invite_by_hand(edit tx, name, code, members.as_staff(admin), database)
    if state.positions.get(member.id) is some(held) and held != position {
      fail error.conflict("that name was invited to another position", code: "taken")
    }

    state.positions.put(member.id, position)
    http.json(201, json.object().put("id", member.id).finish()).with_token("code", code)
  })
}

type Standing = invited | active | dismissed
data Person is Json { id: Text, name: Text, position: Text, fund: Text?, standing: Standing }

fn Person.new(member: Member, held: Position?) -> Person {
  standing: Standing = if member.disabled {
    :dismissed
  } else if member.invited {
    :invited
  } else {
    :active
  }

  Member { id, name, .. } = member
  match held {
    some(:analyst) => Person { id, name, position: "analyst", fund: none, standing }
    some(:agent(fund)) => Person { id, name, position: "agent", fund, standing }
    none => Person { id, name, position: "admin", fund: none, standing }
  }
}

fn list(_: Banker, paging: Paging) -> Page<Person> {
  page = database.members().list(after: paging.from, limit: paging.limit)

  // This is read second, so it has the position of everyone on the page who was invited.
  state = database.state()
  Page {
    items: page.items.map(member => Person(member, state.positions.get(member.id))),
    next: page.next,
  }
}

// The account is kept, so that it's always known who signed a paper.
fn dismiss(admin: Staff<Text>, request: Request, id: Str) -> Response {
  database.write(request, admin, (_, tx) => {
    if tx.members.get(id) is none { fail error.not_found() }
    members.disable(edit tx, id, members.as_staff(admin), database)
    http.empty(204)
  })
}
