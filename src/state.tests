// These tests break each rule in `State.rules` on purpose. The routes never do, so nothing else
// would notice if a rule were weakened or removed.
import server/members
import ./access { Role }
import ./editions
import ./riverton { hour, town }

fn publish_town(edit state: State, from: Moment = hour(1), mark: Text? = "random") {
  release = Release { title: "First cards", released_by: "cy", from, mark }
  book = editions.calculate(town(), hour(0))
  _ = state.publish(release, Publication(town(), Report {}, book, start: hour(0)))
}

// The request began while they were a chief, and their account now has this role.
fn change_by(role: Role) -> Tx {
  var hiring = saved_state.fake_tx("", hour(0))
  id = members.add_account(edit hiring, "ann", members.no_password(), database).id
  members.set_role(edit hiring, id, role.rank, members.allowed_by_app(), database)
  var tx = saved_state.fake_tx(id, hour(1), Role.chief.rank)
  tx.members = hiring.members
  tx
}

// Whether the rules let someone make this edit after the first release, with one draft open.
fn is_allowed(role: Role, make_edit: fn(edit State)) -> Bool {
  var before = State {}
  publish_town(edit before)
  before.drafts.put("works", Draft { title: "Bridge works", revision: 1 })
  var after = copy before, tx = change_by(role)
  make_edit(edit after)
  saved_state.run_rules(before, after, edit tx)
  tx.broken_rule is none
}

test "only a chief releases cards" {
  expect is_allowed(:chief, state => publish_town(edit state))
  expect not is_allowed(each(:reader, :planner, :admin), state => publish_town(edit state))
}

test "a release never changes" {
  expect not is_allowed(:chief, state => state.releases.remove(1))
  expect not is_allowed(:chief, state => state.reports.remove(1))
  expect not is_allowed(:chief, state => state.changed_items.put(1, []))
  expect not is_allowed(:chief, state => state.plans.put(1, Plan {}))
  expect not is_allowed(:chief, state => state.pages.put((1, "harbor"), []))
  expect not is_allowed(:chief, state => state.pages.put((1, "docks"), []))
  expect not is_allowed(:chief, state => state.pages.put((2, "harbor"), []))
}

test "a release isn't dated before it's saved" {
  expect not is_allowed(:chief, state => publish_town(edit state, from: hour(1) - 1ms))
}

test "a new release is saved with a mark" {
  expect not is_allowed(:chief, state => publish_town(edit state, mark: none))
}

test "each edit of a draft raises its revision" {
  revision = each(0, 1, 2)
  edited = Draft { title: "Tunnel works", revision }
  expect is_allowed(:planner, state => state.drafts.put("works", edited)) == (revision == 2)
  expect is_allowed(:planner, state => state.drafts.remove("works"))
}

fn add_drafts(edit state: State, count: Int) {
  for number in 0..count {
    state.drafts.put("{number}", Draft { title: "Bridge works" })
  }
}

test "there are at most 100 drafts" {
  expect is_allowed(:planner, state => add_drafts(edit state, 99))
  expect not is_allowed(:planner, state => add_drafts(edit state, 100))
}
