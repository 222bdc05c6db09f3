// An admin invites analysts and funds' agents, and dismisses them. Each chooses their own password.
import error
import json { Json }
import server/auth
import server/http { Request, Response, Staff }
import server/members
import server/password_reset
import server/verbs { Verbs }
import ../access { Banker }
import ../state { database, Position }
import ./paging { Page, Paging }

pub fn add_routes(edit router: http.Router<Text>) {
  router.write("POST /analysts", invite_analyst)
  router.write("POST /funds/:fund/agents", invite_agent)
  router.read("GET /people", list)
  router.write("DELETE /people/:id", dismiss)
}

data Invitee is Json { name: Text }

fn invite_analyst(admin: Staff<Text>, request: Request, invitee: Invitee) -> Response {
  invite(admin, request, invitee.name, :analyst)
}

fn invite_agent(admin: Staff<Text>, request: Request, fund: Str, invitee: Invitee) -> Response {
  invite(admin, request, invitee.name, :agent(fund))
}

// Someone who hasn't joined yet can be invited again, to replace a code that was lost.
fn invite(admin: Staff<Text>, request: Request, name: Str, position: Position) -> Response {
  code = auth.new_token()
  database.write(request, admin, (state, tx) => {
    if position is :agent(fund) and not state.funds.has(fund) { fail error.not_found() }
    member = password_reset.invite_by_hand(edit tx, name, code, members.as_staff(admin), database)
    if state.positions.get(member.id) is some(held) and held != position {
      fail error.conflict("that name was invited to another position", code: "taken")
    }

    state.positions.put(member.id, position)
    http.json(201, json.object().put("id", member.id).finish()).with_token("code", code)
  })
}

type Standing = invited | active | dismissed
data Person is Json { id: Text, name: Text, position: Text, fund: Text?, standing: Standing }

fn list(_: Banker, paging: Paging) -> Page<Person> {
  (positions, accounts) = (database.state().positions.all(), database.members())
  Page(positions.page(paging.from, paging.limit, (id, position) => {
    member = accounts.get(id) else panic("a member is never removed")
    standing: Standing = if member.disabled {
      :dismissed
    } else if member.invited {
      :invited
    } else {
      :active
    }

    match position {
      :analyst => Person { id, name: member.name, position: "analyst", fund: none, standing }
      :agent(fund) => Person { id, name: member.name, position: "agent", fund, standing }
    }
  }))
}

// The account is kept, so that it's always known who signed a paper.
fn dismiss(admin: Staff<Text>, request: Request, id: Str) -> Response {
  database.write(request, admin, (state, tx) => {
    if not state.positions.has(id) { fail error.not_found() }
    members.disable(edit tx, id, members.as_staff(admin), database)
    http.empty(204)
  })
}
