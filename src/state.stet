// The stored data, and the rules that every change to it has to follow.
import server/saved_state { Tx }
import server/store
import ./streets { Corner }

// The account role of the board's owner. Everyone who signs up has role 0.
pub const owner_role = 1

pub type State { pub corners: store.Table<Text, Corner> = store.Table() }
pub State is store.Tables

pub const database = saved_state.Database<State>.new()

pub State is saved_state.Stored {
  keeps_members = true

  // This runs after every change. If a rule is broken, nothing is saved.
  fn rules(before: State, after: State, edit tx: Tx) {
    // A new table won't compile until it's listed here.
    State { corners } = after
    is_owner = tx.role >= owner_role

    same_map = corners.all_changes(before.corners, (_, _, _) => false)
    tx.guard_rule("only the owner changes the map", is_owner or same_map)

    few_corners = corners.size() <= 5_000
    tx.guard_rule("the map has few enough corners", few_corners, message: "The map is full.")
  }
}
