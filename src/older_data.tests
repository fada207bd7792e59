// Data that an earlier version saved still opens, and means what it did.
import error
import server/scenarios
import ./older_boards { walk_along_ab, with_saved_loss, with_saved_work, with_two_owners }
import ./routes { Route }
import ./scenes { log_in, log_in_owner, refusal, restart_as, start_mailing, try_login }
import ./state { State, Walker }
import ./stock

test "data from before there were mailings is the first mailing" with scenarios {
  with_saved_work(() => {
    owner = log_in_owner()
    expect owner.get("/mailings/1").body
      == `{"number":1,"name":"First mailing","new_flyer":false,`
        + `"mailboxes":{"total":5,"delivered":2,"locked":1,"waiting":2},"cents_earned":20}`
    board = owner.get("/board")
    expect board.json_at("flyers")
      == `{"received":100,"on_hand":95,"scrapped":0,`
        + `"issued":5,"delivered":2,"returned":0,"lost":0,"carried":3}`
    expect board.json_at("cents") == `{"earned":20,"paid":15,"owed":5}`
    expect owner.get("/routes?mailing=1").int_at("items.size") == 2

    missed = `{"block":"ab","side":"right","missed":[1,2]}`
    expect owner.post("/routes/open/reports", missed).text_at("status") == "finished"
    expect start_mailing(owner).int_at("mailboxes.waiting") == 5
    expect owner.post("/routes/ended/reports", `{"block":"ab","side":"right"}`).status() == 200
    first = owner.get("/mailings/1")
    expect first.int_at("mailboxes.delivered") == 4 and first.int_at("cents_earned") == 40
  })
}

test "a loss from before there were finds can be found" with scenarios {
  with_saved_loss(() => {
    owner = log_in_owner()
    expect owner.get("/board").json_at("flyers")
      == `{"received":100,"on_hand":85,"scrapped":0,`
        + `"issued":15,"delivered":0,"returned":0,"lost":10,"carried":5}`
    expect owner.post("/walkers/ann/finds", `{"flyers":10}`).json_at("flyers")
      == `{"issued":15,"delivered":0,"returned":0,"lost":0,"carried":15}`
  })
}

test "two owners from before both get in, until another is added" with scenarios {
  with_two_owners(() => {
    earlier = ["olga", "petra"].map(name => log_in(name))
    board = earlier[0].get("/board")
    expect board.json_at("cents") == `{"earned":20,"paid":15,"owed":5}`
    expect earlier[1].get("/board").body == board.body

    restart_as("quinn")
    expect log_in("quinn").get("/board").body == board.body
    expect earlier.map(owner => owner.get("/board").status()) == [401, 401]
    for name in ["olga", "petra"] { expect refusal(try_login(name)) == "403 shut_out" }
  })
}

// Mailing 2 had a new flyer, and mailing 3 is running. Ann has had a route in each of `mailings`,
// and on each she delivered two flyers and lost three.
fn with_undated_losses(mailings: [Int]) -> State {
  var state = State {}, ann = Walker { name: "ann" }
  state.mailing.number = 3
  state.mailing.flyer_since = 2
  (walk, issued_at) = (walk_along_ab(), Moment.epoch())
  route = Route { walker: "bob", walk, cents_per_flyer: 10, issued_at, status: :ended }
  state.routes.put("another's", route)
  for index, mailing in mailings {
    state.routes.put("r{index}", Route { ..route, walker: "ann", delivered: 2, mailing })
    ann.flyers.issue(5)
    ann.flyers.take_out(2, :delivered)
    ann.flyers.take_out(3, :lost)
  }

  state.walkers.put("ann", ann)
  state
}

test "undated losses are of the old print, as far as its routes left flyers undelivered" {
  (first, second, findable) = each((1, 1, 0), (1, 2, 3), (2, 3, 6))
  var state = with_undated_losses([first, second])
  for _ in 0..findable { _ = stock.record_find(edit state, "ann", 1) }
  if findable < 6 {
    expect stock.record_find(edit state, "ann", 1) fails error.Error { code: "old_flyer", .. }
  }
}

test "a loss that follows undated ones can be found, however much old routes left undelivered" {
  var state = with_undated_losses([1])
  _ = state.routes.update("another's", route => route.walker = "ann")
  _ = state.walkers.update("ann", ann => ann.flyers.issue(4))
  _ = stock.record_loss(edit state, "ann", 4)
  expect stock.record_find(edit state, "ann", 5) fails error.Error { code: "old_flyer", .. }
  expect stock.record_find(edit state, "ann", 4).flyers.lost == 3
}
