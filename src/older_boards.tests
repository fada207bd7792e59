// Helpers that run the server on boards that only an earlier version would save.
import server/members
import server/rules
import server/saved_state { Tx }
import server/scenarios { run_command, start }
import server/store
import ./flyers { Ledger }
import ./loops { Drop, Loop, Outing, Step }
import ./main
import ./pay { CentsPerFlyer, Terms, Wages }
import ./routes { Delivered, Report, Status }
import ./state { owner_role }
import ./scenes { owner_settings, restart_as }
import ./streets { Block, Corner, Survey }

data OlderRoute {
  walker: Text,
  walk: Loop,
  cents_per_flyer: CentsPerFlyer,
  issued_at: Moment,
  status: Status = :open,
  reports: Map<Size, Report> = Map(),
  delivered: Delivered = 0,
}

data OlderWalker {
  name: Text,
  is_hired: Bool = true,
  flyers: Ledger = Ledger(),
  wages: Wages = Wages(),
}

data OlderStock { received: Int = 0, on_hand: Size = 0 }

// The data as it was before there were mailings or finds, without today's rules.
type OlderState {
  corners: store.Table<Text, Corner> = store.Table(),
  blocks: store.Table<Text, Block> = store.Table(),
  walkers: store.Table<Text, OlderWalker> = store.Table(),
  routes: store.Table<Text, OlderRoute> = store.Table(),
  stock: OlderStock = OlderStock {},
}

OlderState is store.Tables

OlderState is saved_state.Stored {
  keeps_members = true

  fn rules(_before: OlderState, _after: OlderState, edit _tx: Tx) {}
}

const database = saved_state.Database<OlderState>.new()

fn save_ring() {
  ring = Survey { street: "Mill Lane", from: "a", to: "a", metres: 100, left: 3, right: 2 }
  with saved_state.Store = database.open() {
    database.change(rules.no_caller(), (state, _) => {
      state.corners.put("a", Corner { name: "A corner" })
      state.blocks.put("aa", Block(ring))
    })
  }
}

// Out along the left of ab, and back along its right, with five flyers.
pub fn walk_along_ab() -> Loop {
  (left, right) = (
    Drop { side: :left, on_your: :left, mailboxes: [1, 2, 3] },
    Drop { side: :right, on_your: :left, mailboxes: [2, 1] },
  )
  out = Step { block: "ab", street: "Mill Lane", from: "a", to: "b", metres: 100, drop: left }
  back = Step { ..out, from: "b", to: "a", drop: right }
  outing = Outing { start: "a", minutes: 30, bag: 5, pace: Terms { cents_per_flyer: 10 }.pace() }
  Loop.checked(outing, [out, back]) else panic("it fits")
}

fn save_work() {
  with saved_state.Store = database.open() {
    database.change(rules.no_caller(), (state, tx) => {
      for id in ["a", "b"] { state.corners.put(id, Corner { name: "A corner" }) }
      var ab =
        Block(Survey { street: "Mill Lane", from: "a", to: "b", metres: 100, left: 3, right: 2 })
      ab.left.mailboxes = [:delivered, :delivered, :locked]
      state.blocks.put("ab", ab)
      state.stock = OlderStock { received: 100, on_hand: 95 }

      var ann = OlderWalker { name: "ann" }
      ann.flyers.issue(5)
      ann.flyers.take_out(2, :delivered)
      ann.wages.earn(20)
      ann.wages.pay(15)
      state.walkers.put("ann", ann)

      walk = walk_along_ab()
      var route = OlderRoute { walker: "ann", walk, cents_per_flyer: 10, issued_at: tx.now }
      state.routes.put("ended", OlderRoute { ..route, status: :ended })
      route.reports[0] = Report { delivered: [1, 2], locked: [3], missed: [] }
      state.routes.put("open", OlderRoute { ..route, delivered: 2 })
    })
  }
}

fn save_loss() {
  with saved_state.Store = database.open() {
    database.change(rules.no_caller(), (state, _) => {
      state.stock = OlderStock { received: 100, on_hand: 85 }
      var ann = OlderWalker { name: "ann" }
      ann.flyers.issue(15)
      ann.flyers.take_out(10, :lost)
      state.walkers.put("ann", ann)
    })
  }
}

// A start used to add an owner beside the earlier ones.
fn save_owner() {
  with saved_state.Store = database.open() {
    members.add_admin_from_env("OWNER_NAME", "OWNER_PASSWORD", database, owner_role)
  }
}

// Each of these stands in for an earlier version, and is run on the server's data before it starts.
type OlderProgram = ring | work | loss | owner

fn OlderProgram.save(self) {
  match self {
    :ring => save_ring()
    :work => save_work()
    :loss => save_loss()
    :owner => save_owner()
  }
}

// The map starts with the block aa, which runs from corner a to corner a. It's 100 metres long,
// with three mailboxes on its left and two on its right.
pub fn with_saved_ring(scene: fn()) { with_saved(:ring, scene) }

// Ann has ended one route, and reported the left of ab on the next, with one gate locked.
pub fn with_saved_work(scene: fn()) { with_saved(:work, scene) }

// Ann has lost 10 of her 15 flyers.
pub fn with_saved_loss(scene: fn()) { with_saved(:loss, scene) }

// Olga and Petra are both owners, of the board that `with_saved_work` has.
pub fn with_two_owners(scene: fn()) {
  with_older_programs(() => {
    run_older(:work)
    for name in ["olga", "petra"] {
      run_older(:owner, "OWNER_NAME={name} OWNER_PASSWORD='{name} password'")
    }

    restart_as("petra")
    scene()
  })
}

fn with_saved(program: OlderProgram, scene: fn()) {
  with_older_programs(() => {
    run_older(program)
    start([])
    scene()
  })
}

fn run_older(program: OlderProgram, variables: Str = "") {
  expect run_command(variables, program: program.name).exit_code == 0
}

fn with_older_programs(scene: fn()) {
  scenarios.run(
    main.main,
    autostart: false,
    settings: owner_settings,
    other_programs: name => {
      program = OlderProgram.from_name(name) else panic("there's no such older program")
      program.save() catch _ { return 1 }
      0
    },
    scene,
  )
}
