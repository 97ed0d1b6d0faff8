// The stored data, and the rules that every change to it follows.
import server/saved_state { Tx }
import server/store
import ./changes { Changes }
import ./plan { Name }

const max_drafts = 100

// `revision` goes up with each edit.
pub data Draft { title: Name, revision: Int = 0, changes: Changes = Changes {} }

pub type State { pub drafts: store.Table<Text, Draft> = store.Table() }
pub State is store.Tables

pub const database = saved_state.Database<State>.new()

pub State is saved_state.Stored {
  keeps_members = true

  fn rules(_before: State, after: State, edit tx: Tx) {
    State { drafts } = after  // A new table won't compile until it's listed here.

    tx.guard_rule(
      "there are at most 100 drafts",
      drafts.size() <= max_drafts,
      message: "There are too many drafts. Release or delete one first.",
    )
  }
}
