// The stored data, and the rules that every change to it follows.
import server/saved_state { Tx }
import server/store { OnDisk, Table }
import ./access
import ./changes { Changes }
import ./conflicts
import ./editions { Book, Page }
import ./plan { Id, Name, Plan }
import ./problems { Problem }
import ./report { Report }
import ./rules

const max_drafts = 100

// `revision` goes up with each edit.
pub data Draft { title: Name, revision: Int = 0, changes: Changes = Changes {} }

// `mark` is random, so it tells a release from one that has its number after a restore. It's none
// if the release was saved before there were marks.
pub data Release { title: Name, released_by: Text, from: Moment, mark: Text? = none }

// All that's saved with a release. Its pages begin at `start`.
pub type Publication {
  pub readonly plan: Plan,
  report: Report,
  book: Book,
  pub readonly start: Moment,
}
  claim editions.is_book_of(@plan, @book, @start)

pub fn Publication.new(
  take plan: Plan,
  take report: Report,
  take book: Book,
  start: Moment,
) -> Publication {
  proved require editions.is_book_of(plan, book, start)

  Publication { plan, report, book, start }
}

// Releases are numbered from 1. They're kept for good, so their large parts are on disk.
pub type State {
  pub drafts: Table<Text, Draft> = Table(),
  pub readonly releases: Table<Int, Release> = Table(),
  pub readonly reports: Table<Int, Report, OnDisk> = Table(),
  pub readonly pages: Table<(Int, Id), List<Page>, OnDisk> = Table(),  // by release and district
  pub readonly plans: Table<Int, Plan, OnDisk> = Table(),
  changed_items: conflicts.Log = Table(),
}

pub State is store.Tables

// Releases are numbered from 1, and each holds its own plan's pages, from its own time onward.
pub spec fn State.is_valid(self) -> Bool {
  every number: Int {
    if 1 <= number <= @releases.count_in(:all) {
      @holds_own_pages(number)
    } else {
      @releases.row(number) is none
        and every district: Id { @pages.row((number, district)) is none }
    }
  }
}

spec fn State.holds_own_pages(self, number: Int) -> Bool {
  @releases.row(number) is some(release)
    and @plans.row(number) is some(plan)
    and every district: Id {
      if @pages.row((number, district)) is some(pages) {
        rules.are_pages_of(plan, district, pages, release.from)
      } else {
        not plan.districts.has(district)
      }
    }
}

pub proof fn new_state_is_valid() { claim State {}.is_valid() }

pub const database = saved_state.Database<State>.new()

// The number of the latest release, or 0 before the first.
pub fn State.latest(self) -> Size { @releases.size() }

pub fn State.latest_time(self) -> Moment? { @releases.get(@latest())?.from }

// A release that was saved without a mark is known by its number and the microsecond of its time.
// Holders keep these, so the form mustn't change.
pub fn State.mark(self, number: Int) -> Text? {
  release = try @releases.get(number)
  release.mark else "{number}-{release.from.micros()}"
}

pub spec fn State.has_begun(self, number: Int, at: Moment) -> Bool {
  @releases.row(number) is some(release) and release.from <= at
}

pub spec fn State.is_in_force(self, number: Int, at: Moment) -> Bool {
  @has_begun(number, at) and every later: Int { later <= number or not @has_begun(later, at) }
}

// The number of the release that was the latest at a given time.
pub fn State.release_at(self, at: Moment) -> Int? {
  claim if result is some(number) {
    @is_in_force(number, at)
  } else {
    every number: Int { not @has_begun(number, at) }
  }

  for row in @releases.all().reversed() {
    if row.value().from <= at { return row.key() }
  }

  none
}

// The latest release's plan, which drafts are applied to.
pub spec fn State.has_latest_plan(self, plan: Plan) -> Bool {
  latest = @releases.count_in(:all)
  if latest == 0 { identical(plan, Plan {}) } else { identical(@plans.row(latest), some(plan)) }
}

pub fn State.plan(self, release: Int) -> Plan {
  if release == 0 { return Plan {} }
  @plans.get(release) else panic("every release has a plan")
}

// The plan that a draft would release. It can only be calculated if it has no problems.
pub data Proposal { plan: Plan, problems: List<Problem> }

pub fn State.proposal(self, draft: Draft, now: Moment) -> Proposal {
  released = @plan(@latest())
  found = conflicts.find(draft.changes, released, @changed_items)
  plan = draft.changes.applied_to(released)
  Proposal { problems: found + problems.find(plan, now), plan }
}

pub fn State.book(self, release: Int) -> Book {
  claim every district: Id { result.get(district) == @pages.row((release, district)) }

  var book: Book = Map()
  for row in @pages.all().under(release) {
    invariant every district: Id {
      _rest.rows_left().has((release, district))
        or book.get(district) == @pages.row((release, district))
    }

    book[row.key().1] = row.value()
  }

  book
}

// Returns the new release's number.
pub fn State.publish(edit self, release: Release, publication: Publication) -> Int {
  proved require publication.start <= release.from
  claim if (old self).is_valid() { @is_valid() }
  claim @has_latest_plan(publication.plan)

  number = @latest() + 1
  @changed_items.insert(number, conflicts.changed_between(@plan(number - 1), publication.plan))
  @releases.insert(number, release)
  @plans.insert(number, publication.plan)
  @reports.insert(number, publication.report)
  add_book(edit @pages, number, publication.book)

  // Pages that are right from their start are right from the release's time too.
  prove every district: Id {
    if publication.book.get(district) is some(pages) {
      rules.are_pages_of(publication.plan, district, pages, release.from)
    }
  }

  number
}

fn add_book(edit table: Table<(Int, Id), List<Page>, OnDisk>, release: Int, book: Book) {
  claim every number: Int, district: Id {
    if number == release and book.get(district) is some(pages) {
      (old table).row((number, district)) is none and table.row((number, district)) == pages
    } else {
      identical(table.row((number, district)), (old table).row((number, district)))
    }
  }

  for district, pages in book {
    invariant every number: Int, each: Id {
      if number == release and not _rest.has(each) and book.get(each) is some(added) {
        (old table).row((number, each)) is none and table.row((number, each)) == added
      } else {
        identical(table.row((number, each)), (old table).row((number, each)))
      }
    }

    table.insert((release, district), pages)
  }
}

pub State is saved_state.Stored {
  keeps_members = true

  fn rules(before: State, after: State, edit tx: Tx) {
    // A new table won't compile until it's listed here.
    State { drafts, releases, reports, pages, plans, changed_items } = after

    // The only rows that a change may touch are new ones, of the release that it adds.
    added: Int? = if after.latest() > before.latest() { before.latest() + 1 } else { none }
    only_adds = releases.all_changes(before.releases, (key, was, _) => key == added and was is none)
      and reports.all_changes(before.reports, (key, was, _) => key == added and was is none)
      and pages.all_changes(before.pages, (key, was, _) => key.0 == added and was is none)
      and plans.all_changes(before.plans, (key, was, _) => key == added and was is none)
      and changed_items.all_changes(
        before.changed_items,
        (key, was, _) => key == added and was is none,
      )
    kept_only_adds = tx.keeps_rule("a release never changes", only_adds)
    proved require kept_only_adds

    is_backdated = added is some(number) and releases.get(number) is some(new) and new.from < tx.now
    kept_dates = tx.keeps_rule("a release isn't dated before it's saved", not is_backdated)
    proved require kept_dates

    is_unmarked = added is some(number) and releases.get(number) is some(new) and new.mark is none
    kept_marks = tx.keeps_rule("a new release is saved with a mark", not is_unmarked)
    proved require kept_marks

    kept_by_chief =
      tx.keeps_rule("only a chief releases cards", added is none or access.is_by_chief(tx))
    proved require kept_by_chief

    // A review names a draft's revision, so an edit that kept it could be released unseen.
    is_revised = drafts.all_changes(before.drafts, (_, was, now) => {
      if was is some(earlier) and now is some(later) {
        later.revision > earlier.revision
      } else {
        true
      }
    })

    kept_revisions = tx.keeps_rule("each edit of a draft raises its revision", is_revised)
    proved require kept_revisions

    tx.guard_rule(
      "there are at most 100 drafts",
      drafts.size() <= max_drafts,
      message: "There are too many drafts. Release or delete one first.",
    )

    // This is only proved, since checking it would read a whole book while other writers wait.
    if not tx.skips_proof {
      proved require if before.is_valid() { after.is_valid() }
    }
  }
}
