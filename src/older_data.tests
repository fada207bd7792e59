// Runs the server on data that it would no longer save.
import server/rules
import server/saved_state { Tx }
import server/scenarios { run_command, start }
import server/store
import ./loops { Drop, Loop, Outing, Step }
import ./main
import ./pay { CentsPerFlyer, Terms }
import ./routes { Delivered, Report, Status }
import ./state { Walker }
import ./scenes { log_in_owner, owner_settings, start_mailing }
import ./streets { Block, Corner, Survey }

data OlderRoute {
  walker: Text,
  walk: Loop,
  cents_per_flyer: CentsPerFlyer,
  issued_at: Moment,
  status: Status = :open,
  reports: Map<Size, Report> = Map(),
  delivered: Delivered = 0,
}

data OlderStock { received: Int = 0, on_hand: Size = 0 }

// The data as it was before there were mailings, without today's rules.
type OlderState {
  corners: store.Table<Text, Corner> = store.Table(),
  blocks: store.Table<Text, Block> = store.Table(),
  walkers: store.Table<Text, Walker> = store.Table(),
  routes: store.Table<Text, OlderRoute> = store.Table(),
  stock: OlderStock = OlderStock {},
}

OlderState is store.Tables

OlderState is saved_state.Stored {
  fn rules(_before: OlderState, _after: OlderState, edit _tx: Tx) {}
}

const database = saved_state.Database<OlderState>.new()

fn save_ring() {
  ring = Survey { street: "Mill Lane", from: "a", to: "a", metres: 100, left: 3, right: 2 }
  with saved_state.Store = database.open() {
    database.change(rules.no_caller(), (state, _) => {
      state.corners.put("a", Corner { name: "A corner" })
      state.blocks.put("aa", Block(ring))
    })
  }
}

// A route out along the left of ab, and back along its right.
fn route_along_ab(now: Moment) -> OlderRoute {
  (left, right) = (
    Drop { side: :left, on_your: :left, mailboxes: [1, 2, 3] },
    Drop { side: :right, on_your: :left, mailboxes: [2, 1] },
  )
  out = Step { block: "ab", street: "Mill Lane", from: "a", to: "b", metres: 100, drop: left }
  back = Step { ..out, from: "b", to: "a", drop: right }
  outing = Outing { start: "a", minutes: 30, bag: 5, pace: Terms { cents_per_flyer: 10 }.pace() }
  walk = Loop.checked(outing, [out, back]) else panic("it fits")
  OlderRoute { walker: "ann", walk, cents_per_flyer: 10, issued_at: now }
}

// Ann has ended one route, and reported the left of ab on the next, with one gate locked.
fn save_work() {
  with saved_state.Store = database.open() {
    database.change(rules.no_caller(), (state, tx) => {
      for id in ["a", "b"] { state.corners.put(id, Corner { name: "A corner" }) }
      var ab =
        Block(Survey { street: "Mill Lane", from: "a", to: "b", metres: 100, left: 3, right: 2 })
      ab.left.mailboxes = [:delivered, :delivered, :locked]
      state.blocks.put("ab", ab)
      state.stock = OlderStock { received: 100, on_hand: 95 }

      var ann = Walker { name: "ann" }
      ann.flyers.issue(5)
      ann.flyers.take_out(2, :delivered)
      ann.wages.earn(20)
      ann.wages.pay(15)
      state.walkers.put("ann", ann)

      var route = route_along_ab(tx.now)
      state.routes.put("ended", OlderRoute { ..route, status: :ended })
      route.reports[0] = Report { delivered: [1, 2], locked: [3], missed: [] }
      state.routes.put("open", OlderRoute { ..route, delivered: 2 })
    })
  }
}

// The map starts with the block aa, which runs from corner a to corner a. It's 100 metres long,
// with three mailboxes on its left and two on its right.
pub fn with_saved_ring(scene: fn()) { with_saved("ring", scene) }

fn with_saved(what: Str, scene: fn()) {
  scenarios.run(
    main.main,
    autostart: false,
    settings: owner_settings,
    other_programs: name => {
      (if name == "ring" { save_ring() } else { save_work() }) catch _ { return 1 }
      0
    },
    () => {
      expect run_command("", program: what).exit_code == 0
      start([])
      scene()
    },
  )
}

test "data from before there were mailings is the first mailing" with scenarios {
  with_saved("work", () => {
    owner = log_in_owner()
    expect owner.get("/mailings/1").body
      == `{"number":1,"name":"First mailing","new_flyer":false,`
        + `"mailboxes":{"total":5,"delivered":2,"locked":1,"waiting":2},"cents_earned":20}`
    board = owner.get("/board")
    expect board.json_at("flyers")
      == `{"received":100,"on_hand":95,"scrapped":0,`
        + `"issued":5,"delivered":2,"returned":0,"lost":0,"carried":3}`
    expect board.json_at("cents") == `{"earned":20,"paid":15,"owed":5}`
    expect owner.get("/routes?mailing=1").int_at("items.size") == 2

    missed = `{"block":"ab","side":"right","missed":[1,2]}`
    expect owner.post("/routes/open/reports", missed).text_at("status") == "finished"
    expect start_mailing(owner).int_at("mailboxes.waiting") == 5
    expect owner.post("/routes/ended/reports", `{"block":"ab","side":"right"}`).status() == 200
    first = owner.get("/mailings/1")
    expect first.int_at("mailboxes.delivered") == 4 and first.int_at("cents_earned") == 40
  })
}
