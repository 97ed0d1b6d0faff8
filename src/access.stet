// Who may do what. Each role may do all that the ones before it may.
import json { Json }
import server/http
import server/verbs

// Accounts are saved with their rank, so a role's rank mustn't change.
pub table Role | rank: Int {
  reader       | 0
  planner      | 1
  chief        | 2
  admin        | 3
}

pub Role is Json

pub fn role_of(rank: Int) -> Role {
  Role.all.first_where(role => role.rank == rank) else panic("every account has a role's rank")
}

// Dispatchers and station crews, who read what has been released.
pub type Reader = http.SignedIn<Text>

pub type Planner = verbs.HasRole<Text, 1>
pub type Chief = verbs.HasRole<Text, 2>

// Manages the accounts.
pub type Admin = http.Staff<Text>
