// Runs the server on data that it would no longer save.
import server/rules
import server/saved_state { Tx }
import server/scenarios { run_command, start }
import server/store
import ./main
import ./scenes { owner_settings }
import ./streets { Block, Corner, Survey }

// The tables of the map, without today's rules.
type OlderState {
  corners: store.Table<Text, Corner> = store.Table(),
  blocks: store.Table<Text, Block> = store.Table(),
}

OlderState is store.Tables

OlderState is saved_state.Stored {
  fn rules(_before: OlderState, _after: OlderState, edit _tx: Tx) {}
}

const database = saved_state.Database<OlderState>.new()

fn save_ring() {
  ring = Survey { street: "Mill Lane", from: "a", to: "a", metres: 100, left: 3, right: 2 }
  with saved_state.Store = database.open() {
    database.change(rules.no_caller(), (state, _) => {
      state.corners.put("a", Corner { name: "A corner" })
      state.blocks.put("aa", Block(ring))
    })
  }
}

// The map starts with the block aa, which runs from corner a to corner a. It's 100 metres long,
// with three mailboxes on its left and two on its right.
pub fn with_saved_ring(scene: fn()) {
  scenarios.run(
    main.main,
    autostart: false,
    settings: owner_settings,
    other_programs: _ => {
      save_ring() catch _ { return 1 }
      0
    },
    () => {
      expect run_command("", program: "older build").exit_code == 0
      start([])
      scene()
    },
  )
}
