// Who may do what. Each role may do all that the ones before it may, except that an admin doesn't
// release cards.
import error
import json { Json }
import server/http
import server/members
import server/saved_state { Tx }
import server/verbs

// Accounts are saved with their rank, so a role's rank mustn't change.
pub table Role | rank: Int {
  reader       | 0
  planner      | 1
  chief        | 2
  admin        | 3
}

pub Role is Json

pub fn role_of(rank: Int) -> Role {
  Role.all.first_where(role => role.rank == rank) else panic("every account has a role's rank")
}

// Dispatchers and station crews, who read what has been released.
pub type Reader = http.SignedIn<Text>

pub type Planner = verbs.HasRole<Text, 1>

fn may_release(rank: Int) -> Bool { rank == Role.chief.rank }

// `tx.role` is from when the request began. The store only refuses a change if that role has been
// lowered since, so it would miss a chief who has been made an admin.
pub fn is_by_chief(tx: Tx) -> Bool {
  tx.members.get(tx.user_id) is some(member) and may_release(member.role)
}

pub check Chief { pub caller: http.SignedIn<Text> }

pub Chief is verbs.Caller<Text> {
  checks = ["chief"]
  fn admit(take by: http.SignedIn<Text>, _given: (), edit _tx: verbs.NoDatabase) -> Chief {
    if not may_release(by.role) { fail error.forbidden() }
    Chief { caller: by }
  }
}

// Manages the accounts.
pub type Admin = http.Staff<Text>

// Lets an admin remove any account but their own, or change its role. So one admin is always left.
// `members.as_staff` wouldn't do, since it lets nobody dismiss an admin.
pub fn over_account(admin: Admin, id: Str) -> members.Permission {
  if id == admin.id {
    fail error.new(403, "Ask another admin to do that.", code: "own_account")
  }

  members.allowed_by_app()
}
