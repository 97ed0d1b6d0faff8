import json
import ./changes { Edits }
import ./riverton { hour }

// The releases so far, as far as conflicts go.
type History { plan: Plan = Plan {}, latest: Int = 0, log: Log = Table() }

fn History.send(self, edits: Str, take draft: Changes = Changes {}) -> Changes {
  draft.record(json.decode<Edits>(edits), @plan, base: @latest)
  draft
}

// An older build's release isn't logged.
fn History.release(edit self, edits: Str, is_logged: Bool = true) {
  next = @send(edits).applied_to(@plan)
  @latest += 1
  if is_logged { @log.insert(@latest, changed_between(@plan, next)) }
  @plan = next
}

fn History.problems_of(self, draft: Changes) -> List<Problem> {
  find(draft, @plan, @log) + problems.find(draft.applied_to(@plan), hour(0))
}

fn riverton_released(is_logged: Bool) -> History {
  var history = History {}
  history.release(riverton.as_json(), is_logged)
  history
}

// The edits that give old-bridge this time and this limit. Riverton's are 60 and 20,000.
fn bridge(seconds: Int, weight_kg: Int) -> Text {
  `{"roads":{"old-bridge":{"from":"mill","to":"harbor","seconds":S,"limits":{"weight_kg":W}}}}`
    .replace("S", "{seconds}")
    .replace("W", "{weight_kg}")
}

const on_the_bridge = Problem {
  section: :roads,
  id: "old-bridge",
  fault: :changed_by_later_release,
}

test "the first draft has no problem, and nor has one whose items no release has touched" {
  expect History {}.problems_of(History {}.send(riverton.as_json())) == []

  is_logged = each(true, false)
  var history = riverton_released(is_logged)
  slower = history.send(bridge(70, 20_000))
  history.release(`{"vehicles":{"E1":null}}`, is_logged)
  expect history.problems_of(slower) == []
}

test "a draft can't quietly undo a bridge limit that was released after it, logged or not" {
  is_logged = each(true, false)
  var history = riverton_released(is_logged)
  slower = history.send(bridge(70, 20_000))
  history.release(bridge(70, 9_000), is_logged)
  expect history.problems_of(slower) == [on_the_bridge]
  expect history.problems_of(history.send(bridge(70, 20_000), slower)) == []

  // Nothing would be undone once the released item is as the draft has it.
  history.release(bridge(70, 20_000), is_logged)
  expect history.problems_of(slower) == []
}

test "a conflict outlasts a release that puts the item back, unless neither release is logged" {
  (is_first_logged, is_second_logged) = each((true, true), (false, true), (false, false))
  var history = riverton_released(is_first_logged)
  slower = history.send(bridge(70, 20_000))
  history.release(bridge(60, 9_000), is_first_logged)
  history.release(bridge(60, 20_000), is_second_logged)
  expect history.problems_of(slower) == [on_the_bridge].filter(_ => is_second_logged)
}

test "a change that an older build saved has no base, and only logged releases count against it" {
  var history = riverton_released(is_logged: false)
  var saved = history.send(bridge(70, 20_000))
  sent = saved.roads["old-bridge"]
  saved.roads["old-bridge"] = Change { before: sent.before, after: sent.after }
  expect history.problems_of(saved) == []

  for weight_kg in [9_000, 20_000] { history.release(bridge(60, weight_kg)) }
  expect history.problems_of(saved) == [on_the_bridge]
}
