// The stored data, and the rules that every change to it follows.
import server/private_rows { Private }
import server/saved_state { Tx }
import server/store

pub type Title = Text where 1 <= it.size <= 200

pub data Project { name: Title, creator: Text }
pub data ProjectIndexes { creator: store.Index<Text> }

pub ProjectIndexes is store.Indexes<Text, Private<Project>> {
  fn add_keys(edit self, _id: Text, stored: Private<Project>) {
    @creator.add(stored.read_for_index(@creator).creator)
  }
}

// Each private row is owned by its project, whose id starts its key.
pub type State {
  pub projects: store.Table<Text, Private<Project>, store.InMemory, ProjectIndexes> = store.Table(),
}

pub State is store.Tables

pub const database = saved_state.Database<State>.new()

pub State is saved_state.Stored {
  keeps_members = true

  fn rules(_before: State, after: State, edit tx: Tx) {
    State { projects } = after

    tx.guard_rule(
      "a member creates at most 1,000 projects",
      projects.count_by(it => it.creator, tx.user_id) <= 1_000,
      message: "You have created too many projects.",
    )
  }
}
