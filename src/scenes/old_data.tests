// Data that older builds saved still opens. Each folder has a store's files, and any .json files in
// it are what that build answered.
import server/scenarios { TestClient, kill, start }
import ../main { with_server_on }
import ./helpers/answers {
  card_on, conflict, engines_of, expect_foam_engine_second, is_told_to_start_over, problems_of,
}
import ./helpers/steps { draft, log_in, release }
import ./helpers/town_edits { bridge_limit, town_with }

with scenarios

// Starts the server on a folder's store, and gives the scene a new chief.
fn with_saved_data(folder: [(Str, [u8])], scene: fn(TestClient)) {
  store = folder.filter(((name, _)) => name.starts_with("state."))
  paths = store.map(((name, _)) => "data/{name}")
  files = List.filled_by(store.size, n => (paths[n][..], store[n].1))

  // The saved accounts' passwords don't work under a test's fast hashes.
  with_server_on(files, admin: "al", () => {
    chief = `{"name":"bo","password":"bo password","role":"chief"}`
    expect log_in("al").post("/people", chief).status() == 201
    scene(log_in("bo"))
  })
}

fn old_answer(folder: [(Str, [u8])], name: Str) -> Text {
  (_, bytes) = folder.first_where(file => file.0 == name) else panic("the folder has that file")
  bytes.trim_end().utf8_lossy()
}

// Riverton and its bridge's closure, as the last build without marks saved them.
const before_marks = embed "../../test/before_marks/"

test "a release that was saved before there were marks has one, which never changes" {
  with_saved_data(before_marks, bo => {
    mark = "2-1799500057268358"
    expect bo.get("/pages").text_at("mark") == mark
    kill()
    start([])
    expect bo.get("/pages").text_at("mark") == mark

    expect bo.get("/pages?since=2&mark={mark}").json_at("districts") == "[]"
    expect is_told_to_start_over(bo, "/pages?since=2&mark=2-1799500057268359")
    expect is_told_to_start_over(bo, "/pages?since=1&mark={mark}")
    refusal = bo.get("/pages?since=9")
    expect refusal.status() == 400 and refusal.text_at("error") == "no_such_release"
  })
}

// Riverton, its bridge's closure and a draft that renames S1, as the last build without outages and
// moves saved them.
const before_outages = embed "../../test/before_outages/"

test "data from before outages and moves opens as it was, and its draft changes no page" {
  with_saved_data(before_outages, bo => {
    path = "/drafts/{bo.get("/drafts").text_at("drafts.0.id")}"
    for section in ["outages", "moves"] {
      expect bo.get("/plan").json_at("plan.{section}") == "\{}"
      expect bo.get(path).json_at("changes.{section}") == "\{}"
    }

    pages = bo.get("/pages")
    expect pages.body == old_answer(before_outages, "pages.json")

    release(bo, path)
    expect bo.get("/plan").text_at("plan.stations.S1.name") == "Mill Station"
    changed = bo.get("/pages?since=2&mark={pages.text_at("mark")}")
    expect changed.int_at("release") == 3 and changed.json_at("districts") == "[]"
    expect bo.get("/releases/2/report").body == old_answer(before_outages, "report.json")
  })
}

// Riverton, its bridge's closure, a draft that renames S1 and one that gives the hill a backup, as
// the last build without limits on backups saved them.
const before_backup_limits = embed "../../test/before_backup_limits/"

test "data from before limits on backups opens with none, and its draft changes no page" {
  with_saved_data(before_backup_limits, bo => {
    listed = bo.get("/drafts")
    renaming = "/drafts/{listed.text_at("drafts.0.id")}"
    for_the_hill = "/drafts/{listed.text_at("drafts.1.id")}"
    for path in ["/plan", for_the_hill] {
      expect bo.get(path).contains("backups")
        and not bo.get(path).contains("backups_within_seconds")
    }

    pages = bo.get("/pages")
    expect pages.body == old_answer(before_backup_limits, "pages.json")

    release(bo, renaming)
    expect bo.get("/plan").text_at("plan.stations.S1.name") == "Mill Station"
    changed = bo.get("/pages?since=2&mark={pages.text_at("mark")}")
    expect changed.int_at("release") == 3 and changed.json_at("districts") == "[]"
    expect bo.get("/releases/2/report").body == old_answer(before_backup_limits, "report.json")

    release(bo, for_the_hill)
    expect engines_of(card_on(bo, "hill", 10)) == "E2 90, E1 290"
  })
}

// Riverton, its bridge's closure, a release that places E2 second at the harbor but over its limit,
// and a draft that renames S1, as the last build that left such a vehicle off saved them.
const before_distant_exceptions = embed "../../test/before_distant_exceptions/"

test "a saved release that left off an exception's vehicle keeps its pages, and the next lists it" {
  with_saved_data(before_distant_exceptions, bo => {
    expect bo.get("/pages").body == old_answer(before_distant_exceptions, "pages.json")
    expect engines_of(card_on(bo, "harbor", 1)) == "E1 500"

    renaming = "/drafts/{bo.get("/drafts").text_at("drafts.0.id")}"
    expect problems_of(bo, renaming) == []
    release(bo, renaming)
    expect_foam_engine_second(bo)

    changed = bo.get("/stations/S2/pages?since=3")
    expect changed.int_at("districts.size") == 1
    expect changed.text_at("districts.0.district") == "harbor"
  })
}

// Riverton, its bridge's closure and two drafts, as the last build that didn't note each release's
// changes saved them. The first lifts old-bridge's limit, which release 3 has lowered since. The
// second speeds up dock-rd, which release 3 slowed and release 4 put back.
const before_lasting_conflicts = embed "../../test/before_lasting_conflicts/"

test "saved drafts open with the problems that they had, and later releases count against them" {
  with_saved_data(before_lasting_conflicts, bo => {
    listed = bo.get("/drafts")
    lifting = "/drafts/{listed.text_at("drafts.0.id")}"
    faster = "/drafts/{listed.text_at("drafts.1.id")}"
    expect problems_of(bo, lifting) == [conflict(:roads, "old-bridge")]
    expect problems_of(bo, faster) == []
    expect bo.get(faster).json_at("changes.roads.dock-rd")
      == `{"before":{"from":"east","to":"harbor","seconds":300,"one_way":false,"limits":{}},`
        + `"after":{"from":"east","to":"harbor","seconds":280,"one_way":false,"limits":{}}}`

    release(bo, draft(bo, bridge_limit(20_000)))
    expect problems_of(bo, lifting) == [conflict(:roads, "old-bridge")]
    expect problems_of(bo, faster) == []

    for seconds in [310, 300] {
      release(bo, draft(bo, town_with(plan => plan.roads["dock-rd"].seconds = seconds)))
    }

    expect problems_of(bo, faster) == [conflict(:roads, "dock-rd")]
  })
}
