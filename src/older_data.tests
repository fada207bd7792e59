// Runs the server on data that it would no longer save.
import error
import server/members
import server/rules
import server/saved_state { Tx }
import server/scenarios { run_command, start }
import server/store
import ./flyers { Ledger }
import ./loops { Drop, Loop, Outing, Step }
import ./main
import ./pay { CentsPerFlyer, Terms, Wages }
import ./routes { Delivered, Report, Route, Status }
import ./state { State, Walker, owner_role }
import ./scenes {
  log_in, log_in_owner, owner_settings, refusal, restart_as, start_mailing, try_login,
}
import ./stock
import ./streets { Block, Corner, Survey }

data OlderRoute {
  walker: Text,
  walk: Loop,
  cents_per_flyer: CentsPerFlyer,
  issued_at: Moment,
  status: Status = :open,
  reports: Map<Size, Report> = Map(),
  delivered: Delivered = 0,
}

data OlderWalker {
  name: Text,
  is_hired: Bool = true,
  flyers: Ledger = Ledger(),
  wages: Wages = Wages(),
}

data OlderStock { received: Int = 0, on_hand: Size = 0 }

// The data as it was before there were mailings or finds, without today's rules.
type OlderState {
  corners: store.Table<Text, Corner> = store.Table(),
  blocks: store.Table<Text, Block> = store.Table(),
  walkers: store.Table<Text, OlderWalker> = store.Table(),
  routes: store.Table<Text, OlderRoute> = store.Table(),
  stock: OlderStock = OlderStock {},
}

OlderState is store.Tables

OlderState is saved_state.Stored {
  keeps_members = true

  fn rules(_before: OlderState, _after: OlderState, edit _tx: Tx) {}
}

const database = saved_state.Database<OlderState>.new()

fn save_ring() {
  ring = Survey { street: "Mill Lane", from: "a", to: "a", metres: 100, left: 3, right: 2 }
  with saved_state.Store = database.open() {
    database.change(rules.no_caller(), (state, _) => {
      state.corners.put("a", Corner { name: "A corner" })
      state.blocks.put("aa", Block(ring))
    })
  }
}

// A route out along the left of ab, and back along its right.
fn route_along_ab(now: Moment) -> OlderRoute {
  (left, right) = (
    Drop { side: :left, on_your: :left, mailboxes: [1, 2, 3] },
    Drop { side: :right, on_your: :left, mailboxes: [2, 1] },
  )
  out = Step { block: "ab", street: "Mill Lane", from: "a", to: "b", metres: 100, drop: left }
  back = Step { ..out, from: "b", to: "a", drop: right }
  outing = Outing { start: "a", minutes: 30, bag: 5, pace: Terms { cents_per_flyer: 10 }.pace() }
  walk = Loop.checked(outing, [out, back]) else panic("it fits")
  OlderRoute { walker: "ann", walk, cents_per_flyer: 10, issued_at: now }
}

// Ann has ended one route, and reported the left of ab on the next, with one gate locked.
fn save_work() {
  with saved_state.Store = database.open() {
    database.change(rules.no_caller(), (state, tx) => {
      for id in ["a", "b"] { state.corners.put(id, Corner { name: "A corner" }) }
      var ab =
        Block(Survey { street: "Mill Lane", from: "a", to: "b", metres: 100, left: 3, right: 2 })
      ab.left.mailboxes = [:delivered, :delivered, :locked]
      state.blocks.put("ab", ab)
      state.stock = OlderStock { received: 100, on_hand: 95 }

      var ann = OlderWalker { name: "ann" }
      ann.flyers.issue(5)
      ann.flyers.take_out(2, :delivered)
      ann.wages.earn(20)
      ann.wages.pay(15)
      state.walkers.put("ann", ann)

      var route = route_along_ab(tx.now)
      state.routes.put("ended", OlderRoute { ..route, status: :ended })
      route.reports[0] = Report { delivered: [1, 2], locked: [3], missed: [] }
      state.routes.put("open", OlderRoute { ..route, delivered: 2 })
    })
  }
}

// Ann has lost 10 of her 15 flyers.
fn save_loss() {
  with saved_state.Store = database.open() {
    database.change(rules.no_caller(), (state, _) => {
      state.stock = OlderStock { received: 100, on_hand: 85 }
      var ann = OlderWalker { name: "ann" }
      ann.flyers.issue(15)
      ann.flyers.take_out(10, :lost)
      state.walkers.put("ann", ann)
    })
  }
}

// A start used to add an owner beside the earlier ones.
fn save_owner() {
  with saved_state.Store = database.open() {
    members.add_admin_from_env("OWNER_NAME", "OWNER_PASSWORD", database, owner_role)
  }
}

fn save(what: Str) {
  match what {
    "ring" => save_ring()
    "loss" => save_loss()
    "owner" => save_owner()
    else => save_work()
  }
}

// The map starts with the block aa, which runs from corner a to corner a. It's 100 metres long,
// with three mailboxes on its left and two on its right.
pub fn with_saved_ring(scene: fn()) { with_saved("ring", scene) }

// Olga and Petra are both owners, of the board that `save_work` saves.
pub fn with_two_owners(scene: fn()) {
  with_older_programs(() => {
    run_older("work")
    for name in ["olga", "petra"] {
      run_older("owner", "OWNER_NAME={name} OWNER_PASSWORD='{name} password'")
    }

    restart_as("petra")
    scene()
  })
}

fn with_saved(what: Str, scene: fn()) {
  with_older_programs(() => {
    run_older(what)
    start([])
    scene()
  })
}

fn run_older(program: Str, variables: Str = "") {
  expect run_command(variables, program: program).exit_code == 0
}

fn with_older_programs(scene: fn()) {
  scenarios.run(
    main.main,
    autostart: false,
    settings: owner_settings,
    other_programs: name => {
      save(name) catch _ { return 1 }
      0
    },
    scene,
  )
}

test "data from before there were mailings is the first mailing" with scenarios {
  with_saved("work", () => {
    owner = log_in_owner()
    expect owner.get("/mailings/1").body
      == `{"number":1,"name":"First mailing","new_flyer":false,`
        + `"mailboxes":{"total":5,"delivered":2,"locked":1,"waiting":2},"cents_earned":20}`
    board = owner.get("/board")
    expect board.json_at("flyers")
      == `{"received":100,"on_hand":95,"scrapped":0,`
        + `"issued":5,"delivered":2,"returned":0,"lost":0,"carried":3}`
    expect board.json_at("cents") == `{"earned":20,"paid":15,"owed":5}`
    expect owner.get("/routes?mailing=1").int_at("items.size") == 2

    missed = `{"block":"ab","side":"right","missed":[1,2]}`
    expect owner.post("/routes/open/reports", missed).text_at("status") == "finished"
    expect start_mailing(owner).int_at("mailboxes.waiting") == 5
    expect owner.post("/routes/ended/reports", `{"block":"ab","side":"right"}`).status() == 200
    first = owner.get("/mailings/1")
    expect first.int_at("mailboxes.delivered") == 4 and first.int_at("cents_earned") == 40
  })
}

test "a loss from before there were finds can be found" with scenarios {
  with_saved("loss", () => {
    owner = log_in_owner()
    expect owner.get("/board").json_at("flyers")
      == `{"received":100,"on_hand":85,"scrapped":0,`
        + `"issued":15,"delivered":0,"returned":0,"lost":10,"carried":5}`
    expect owner.post("/walkers/ann/finds", `{"flyers":10}`).json_at("flyers")
      == `{"issued":15,"delivered":0,"returned":0,"lost":0,"carried":15}`
  })
}

test "two owners from before both get in, until another is added" with scenarios {
  with_two_owners(() => {
    earlier = ["olga", "petra"].map(name => log_in(name))
    board = earlier[0].get("/board")
    expect board.json_at("cents") == `{"earned":20,"paid":15,"owed":5}`
    expect earlier[1].get("/board").body == board.body

    restart_as("quinn")
    expect log_in("quinn").get("/board").body == board.body
    expect earlier.map(owner => owner.get("/board").status()) == [401, 401]
    for name in ["olga", "petra"] { expect refusal(try_login(name)) == "403 shut_out" }
  })
}

// Mailing 2 had a new flyer, and mailing 3 is running. Ann has had a route in each of `mailings`,
// and on each she delivered two flyers and lost three.
fn with_undated_losses(mailings: [Int]) -> State {
  var state = State {}, ann = Walker { name: "ann" }
  state.mailing.number = 3
  state.mailing.flyer_since = 2
  OlderRoute { walk, cents_per_flyer, issued_at, .. } = route_along_ab(Moment.epoch())
  route = Route { walker: "bob", walk, cents_per_flyer, issued_at, status: :ended }
  state.routes.put("another's", route)
  for index, mailing in mailings {
    state.routes.put("r{index}", Route { ..route, walker: "ann", delivered: 2, mailing })
    ann.flyers.issue(5)
    ann.flyers.take_out(2, :delivered)
    ann.flyers.take_out(3, :lost)
  }

  state.walkers.put("ann", ann)
  state
}

test "undated losses are of the old print, as far as its routes left flyers undelivered" {
  (first, second, findable) = each((1, 1, 0), (1, 2, 3), (2, 3, 6))
  var state = with_undated_losses([first, second])
  for _ in 0..findable { _ = stock.record_find(edit state, "ann", 1) }
  if findable < 6 {
    expect stock.record_find(edit state, "ann", 1) fails error.Error { code: "old_flyer", .. }
  }
}

test "a loss that follows undated ones can be found, however much old routes left undelivered" {
  var state = with_undated_losses([1])
  _ = state.routes.update("another's", route => route.walker = "ann")
  _ = state.walkers.update("ann", ann => ann.flyers.issue(4))
  _ = stock.record_loss(edit state, "ann", 4)
  expect stock.record_find(edit state, "ann", 5) fails error.Error { code: "old_flyer", .. }
  expect stock.record_find(edit state, "ann", 4).flyers.lost == 3
}
