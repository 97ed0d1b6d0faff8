// Logging in, and the accounts that an admin manages. Nobody joins by themselves.
import json { Json }
import server/account { Password }
import server/http { Anyone, Created, NoLimit, Reply, Request, Response }
import server/members { Member }
import server/verbs { Verbs }
import ./access { AccountHolder, Admin, Role }
import ./state { database }

pub fn add_routes(edit router: http.Router<Text>) {
  router.write("POST /logout", log_out)
  router.read("GET /people", list)
  router.write("PUT /people/:id/role", set_role)
  router.write("DELETE /people/:id", remove)

  // These hash a password, so they get a longer time limit.
  router.with(members.slow, group => {
    group.write("POST /login", log_in)
    group.write("PUT /me/password", change_password)
    group.write("POST /people", add)
  })
}

// server/members limits the rate of logins itself.
fn log_in(_: Anyone<NoLimit>, request: Request) -> Response {
  members.log_in_by_name(request, database)
}

fn log_out(holder: AccountHolder, request: Request) -> Response {
  members.log_out(request, holder, database)
}

data Person is Json { id: Text, name: Text, role: Role }

fn person(member: Member) -> Person {
  Person { id: member.id, name: member.name, role: access.role_of(member.role) }
}

data PasswordChange is Json { old_password: Password, password: Password }

fn change_password(holder: AccountHolder, request: Request, change: PasswordChange) -> Response {
  members.new_password(
    request,
    holder,
    change.old_password,
    change.password,
    database,
    (_, member) => { http.json_of(200, person(member)) },
  )
}

data People is Json { people: List<Person> }

fn list(_: Admin) -> People {
  People { people: database.members().list().items.map(person) }
}

data NewPerson is Json { name: Text, password: Text, role: Role }

fn add(admin: Admin, request: Request, new: NewPerson) -> Response {
  hash = members.hash_password(new.password, database)
  database.write(request, admin, (_, tx) => {
    member = members.add_account(edit tx, new.name, hash, database)
    members.set_role(edit tx, member.id, new.role.rank, members.as_staff(admin), database)
    Created(Person { id: member.id, name: member.name, role: new.role }).respond()
  })
}

data NewRole is Json { role: Role }

fn set_role(admin: Admin, request: Request, id: Str, new: NewRole) -> Response {
  database.write(request, admin, (_, tx) => {
    members.set_role(edit tx, id, new.role.rank, access.over_account(admin, id), database)
    tx.withhold_stored_responses(id)
    http.empty(204)
  })
}

fn remove(admin: Admin, request: Request, id: Str) -> Response {
  database.write(request, admin, (_, tx) => {
    members.remove_account(edit tx, id, access.over_account(admin, id), database)
    http.empty(204)
  })
}
