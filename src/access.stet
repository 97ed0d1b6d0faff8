// Who may do what. Each role may do all that the ones before it may, except that an admin doesn't
// release cards. Once a reader, a planner or a chief is let in, their query is checked too, so that
// no route can leave that out.
import error
import json { Json }
import server/http
import server/members
import server/saved_state { Tx }
import server/verbs
import ./queries

// Accounts are saved with their rank, so a role's rank mustn't change.
pub table Role | rank: Int {
  reader       | 0
  planner      | 1
  chief        | 2
  admin        | 3
}

pub Role is Json

pub fn role_of(rank: Int) -> Role {
  Role.all.first_where(role => role.rank == rank) else panic("every account has a role's rank")
}

// Anyone who has an account, on the routes that are about it.
pub type AccountHolder = http.SignedIn<Text>

pub data Given { request: http.Request }

// Dispatchers and station crews, who read what has been released. Q is the route's query.
pub check Reader<Q = queries.Empty> {}

pub Reader<Q: record of Owned> is verbs.Caller<Text> {
  checks = []
  fn admit(take _by: http.SignedIn<Text>, given: Given, edit _tx: verbs.NoDatabase) -> Reader<Q> {
    queries.check<Q>(given.request)
    Reader<Q> {}
  }
}

pub check Planner { pub caller: http.SignedIn<Text> }

pub Planner is verbs.Caller<Text> {
  checks = []
  role = Role.planner.rank
  fn admit(take by: http.SignedIn<Text>, given: Given, edit _tx: verbs.NoDatabase) -> Planner {
    queries.check<queries.Empty>(given.request)
    Planner { caller: by }
  }
}

fn may_release(rank: Int) -> Bool { rank == Role.chief.rank }

// `tx.role` is from when the request began. The store only refuses a change if that role has been
// lowered since, so it would miss a chief who has been made an admin.
pub fn is_by_chief(tx: Tx) -> Bool {
  tx.members.get(tx.user_id) is some(member) and may_release(member.role)
}

pub check Chief { pub caller: http.SignedIn<Text> }

pub Chief is verbs.Caller<Text> {
  checks = ["chief"]
  fn admit(take by: http.SignedIn<Text>, given: Given, edit _tx: verbs.NoDatabase) -> Chief {
    if not may_release(by.role) { fail error.forbidden() }
    queries.check<queries.Empty>(given.request)
    Chief { caller: by }
  }
}

// Manages the accounts.
pub type Admin = http.Staff<Text>

// Lets an admin remove any account but their own, or change its role. So one admin is always left.
// `members.as_staff` wouldn't do, since it lets nobody dismiss an admin.
pub fn over_account(admin: Admin, id: Str) -> members.Permission {
  if id == admin.id {
    fail error.new(403, "Ask another admin to do that.", code: "own_account")
  }

  members.allowed_by_app()
}
