// Draws runs of map changes, routes, reports and passing time, and takes each step both on the
// server and on the plain board in model.tests.
import json
import random
import server/scenarios { Reply, TestClient, kill, start, wait }
import ./model { Account, Asking, Board, Hand, Mark, NextMailing, Offer, ReportForm, Step, Survey }
import ./older_boards { with_saved_ring }
import ./scenes { account_path, amount, hired, log_in, log_in_owner }

with scenarios

const names: List<Text> = ["ann", "bob", "cy"]
const corners: List<Text> = ["a", "b", "c", "d", "e"]
const block_ids: List<Text> = ["aa", "k1", "k2", "k3", "k4", "k5", "k6", "k7", "k8", "k9"]
const steps_in_a_run = 195

// `seen` has each kind of request with each answer that it has had, as in "ask no_work".
type Run {
  rng: random.Rng,
  owner: TestClient,
  walkers: List<TestClient>,
  board: Board,
  seen: Set<Text> = Set(),
}

test "the server agrees with a plain board, and all that's left can still be delivered" (
  seed: u32,
) {
  set_time_limit(5m)
  for starts_mailings in [false, true] {
    with_saved_ring(() => { _ = play(seed, starts_mailings) })
  }
}

// Without this, a change to the draws could leave the test above with nothing hard to compare.
test "drawn runs meet each answer that rerouting can give" {
  set_time_limit(5m)
  var seen = Set<Text>()
  for seed in 15..21 {
    for starts_mailings in [false, true] {
      with_saved_ring(() => seen.add_all(play(u32(seed), starts_mailings)))
    }
  }

  wanted: List<Text> = [
    "ask no_work",
    "ask out_of_flyers",
    "ask route_open",
    "end ok",
    "dismiss ok",
    "report open ok",
    "report ended ok",
    "report ended rerouted",
    "report ended not_hired",
    "report ended too_late",
    "report expired too_late",
    "report expired ok",
    "report expired rerouted",
    "owner's short report ok",
    "owner's short report not_carried",
    "walker's short report not_carried",
    "find ok",
    "find not_lost",
    "find old_flyer",
    "retry ok",
    "survey in_use",
    "survey same_corner",
    "survey already_visited",
    "remove ok",
    "start ok",
    "start no_such_block",
    "start route_open",
    "start still_carried",
    "report for a closed mailing ok",
    "report for a closed mailing rerouted",
    "report for a closed mailing too_late",
    "report for a closed mailing old_flyer",
  ]

  expect wanted.filter(answer => not seen.has(answer)) == []
}

// A run that starts no mailings gets further through its only one.
fn play(seed: u32, starts_mailings: Bool) -> Set<Text> {
  var run = Run(seed)
  for _ in 0..steps_in_a_run {
    run.take_step(starts_mailings)
    run.compare()
  }

  run.finish_the_job()
  run.compare()
  run.seen
}

fn Run.new(seed: u32) -> Run {
  owner = log_in_owner()
  for id in corners {
    expect owner.put("/corners/{id}", `{"name":"A corner"}`).status() == 200
  }

  board = Board { accounts: names.map(_ => Account {}) }
  var run = Run {
    rng: random.new(seed),
    owner,
    walkers: names.map(name => hired(owner, name)),
    board,
  }

  run.set_any_terms()
  run.add_stock(40)
  ring = Survey { street: "Mill Lane", from: "a", to: "a", metres: 100, left: 3, right: 2 }
  run.board.save_block("aa", ring)
  for id in block_ids[1..] { run.put_block(id, run.any_survey()) }
  run
}

fn Run.take_step(edit self, starts_mailings: Bool) {
  walker = @rng.below(names.size)
  match @rng.below(if starts_mailings { 27 } else { 26 }) {
    0..=4 => {
      corner = @any_corner()
      _ = @ask(walker, Asking { corner, minutes: 1 + @rng.below(30), bag: 1 + @rng.below(30) })
    }
    5..=11 => @report_any()
    12..=13 => @end_any()
    14..=15 => wait(1m * @rng.below(100))
    16 => @wait_about_two_days()
    17..=20 => @change_map()
    21 => @change_account(walker)
    22 => @add_stock(@rng.below(50) - 15)
    23 => @change_board(walker)
    24 => @lose(walker, 1 + @rng.below(6))
    25 => @find_any(walker)
    else => @start_any_mailing()
  }
}

// Everyone logs in again, since enough of these would outlast a session.
fn Run.wait_about_two_days(edit self) {
  wait(1h * (45 + @rng.below(10)), jumps: 10)
  @owner = log_in_owner()
  @walkers = names.map(name => log_in(name))
}

fn Run.agree(edit self, kind: Str, reply: Reply, expected: Str) {
  answer = if reply.status() < 300 { "ok" } else { reply.text_at("error") }
  expect "{kind} {answer}" == "{kind} {expected}"
  @seen.add("{kind} {answer}")

  // A write's reply may be kept for a day. Only those that the quota of routes limits may be large.
  if kind != "ask" and kind != "end" { expect reply.body.size < 400 }
}

fn Run.any_corner(edit self) -> Text { corners[@rng.below(corners.size)] }

fn Run.any_survey(edit self) -> Survey {
  (from, to) = (@any_corner(), @any_corner())
  Survey {
    street: "Mill Lane",
    from,
    to,
    metres: 20 + @rng.below(300),
    left: @rng.below(12),
    right: @rng.below(12),
  }
}

fn Run.put_block(edit self, id: Str, survey: Survey) {
  expected = @board.put_block(id, survey)
  @agree("survey", @owner.put("/blocks/{id}", json.encode(survey)), expected)
}

fn Run.change_map(edit self) {
  id = block_ids[@rng.below(block_ids.size)]
  drawn = @any_survey()
  known = @board.blocks.get(id) else drawn
  match @rng.below(6) {
    0 => @put_block(id, drawn)
    1 => @put_block(id, Survey { ..known, from: known.to, to: known.from })
    2..=3 => @put_block(id, Survey { ..drawn, from: known.from, to: known.to })
    4 => @agree("remove", @owner.delete("/blocks/{id}"), @board.remove_block(id))
    else => @agree("retry", @owner.post("/blocks/{id}/retry", ""), @board.retry(id))
  }
}

// Returns whether the walker got a route.
fn Run.ask(edit self, walker: Int, asking: Asking) -> Bool {
  reply = @walkers[walker].post("/routes", json.encode(asking))
  @agree("ask", reply, @board.answer_to(walker, asking))
  if reply.status() != 201 { return false }
  steps = json.try_decode<List<Step>>(reply.json_at("steps")) else panic("a route has steps")
  @board.take_route(reply.text_at("id"), walker, asking, steps, Clock.now())
  true
}

// One of the latest routes, which are the likeliest to be open or to have just expired.
fn Run.any_route(edit self) -> Int? {
  if @board.routes.is_empty() { return none }
  @board.routes.size - 1 - @rng.below(min(@board.routes.size, 4))
}

fn Run.report_any(edit self) {
  index = @any_route() else return
  task = @rng.choice(@board.routes[index].tasks) else panic("a route serves a side")
  var form = ReportForm { block: task.block, side: task.side }
  for number in task.numbers {
    match @rng.below(6) {
      0 => form.locked.push(number)
      1..=2 => form.missed.push(number)
      else => {}
    }
  }

  @report(index, form, is_owner: @rng.below(3) == 0)
}

fn Run.report(edit self, index: Int, form: ReportForm, is_owner: Bool = false) {
  route = @board.routes[index]
  client = if is_owner { @owner } else { @walkers[route.walker] }
  reply = client.post("/routes/{route.id}/reports", json.encode(form))
  kind = if route.mailing == @board.mailing() { route.status.name } else { "for a closed mailing" }
  stocked = @board.on_hand()
  expected = @board.report(index, form, is_owner, Clock.now())
  @agree("report {kind}", reply, expected)
  if expected == "not_carried" or @board.on_hand() != stocked {
    @seen.add("{if is_owner { "owner" } else { "walker" }}'s short report {expected}")
  }
}

fn Run.end_any(edit self) { @end(@any_route() else return) }

fn Run.end(edit self, index: Int) {
  route = @board.routes[index]
  @agree("end", @walkers[route.walker].post("/routes/{route.id}/end", ""), @board.end(index))
}

// Most starts would be refused, so this usually clears the way first.
fn Run.start_any_mailing(edit self) {
  var next = NextMailing { name: "Easter", new_flyer: @rng.below(3) == 0 }
  if @rng.below(2) == 0 {
    next.blocks = List.filled_by(1 + @rng.below(6), _ => block_ids[@rng.below(block_ids.size)])
  }

  if @rng.below(4) > 0 {
    for index, route in copy @board.routes {
      if route.status is :open { @end(index) }
    }
  }

  if next.new_flyer and @rng.below(2) == 0 {
    for walker, account in copy @board.accounts {
      flyers = account.carried()
      if flyers == 0 { continue }
      if @rng.below(2) == 0 { @lose(walker, flyers) } else { @hand_back(walker, flyers) }
    }
  }

  @agree("start", @owner.post("/mailings", json.encode(next)), @board.start_mailing(next))
}

fn Run.lose(edit self, walker: Int, flyers: Int) {
  client = @walkers[walker]
  reply = client.post("{account_path(client)}/losses", amount("flyers", flyers))
  @agree("loss", reply, @board.lose(walker, flyers))
}

// This may be for one more than was lost.
fn Run.find_any(edit self, walker: Int) {
  flyers = 1 + @rng.below(@board.accounts[walker].lost + 1)
  client = if @rng.below(3) == 0 { @owner } else { @walkers[walker] }
  reply = client.post("{account_path(@walkers[walker])}/finds", amount("flyers", flyers))
  @agree("find", reply, @board.find(walker, flyers))
}

fn Run.hand_back(edit self, walker: Int, flyers: Int) {
  reply = @owner.post("{account_path(@walkers[walker])}/returns", amount("flyers", flyers))
  @agree("return", reply, @board.hand_back(walker, flyers))
}

fn Run.add_stock(edit self, flyers: Int) {
  @agree("stock", @owner.post("/stock", amount("flyers", flyers)), @board.add_stock(flyers))
}

fn Run.change_account(edit self, walker: Int) {
  path = account_path(@walkers[walker])
  count = 1 + @rng.below(12)
  cents = amount("cents", count)
  match @rng.below(3) {
    0 => @lose(walker, count)
    1 => @hand_back(walker, count)
    else => @agree("payment", @owner.post("{path}/payments", cents), @board.pay(walker, count))
  }
}

fn Run.set_any_terms(edit self) {
  var offer = Offer { cents_per_flyer: @rng.below(20) }
  if @rng.below(2) == 0 { offer.seconds_per_km = 400 + @rng.below(800) }
  if @rng.below(2) == 0 { offer.seconds_per_mailbox = 15 * @rng.below(4) }
  @agree("terms", @owner.put("/terms", json.encode(offer)), @board.set_terms(offer))
}

fn Run.change_board(edit self, walker: Int) {
  match @rng.below(4) {
    0 => @set_any_terms()
    1 => {
      @board.dismiss(walker)
      @agree("dismiss", @owner.post("{account_path(@walkers[walker])}/dismiss", ""), "ok")
    }
    2 => @hire_everyone()
    else => {
      kill()
      start([])
    }
  }
}

fn Run.hire_everyone(edit self) {
  for walker, name in names {
    @board.accounts[walker].is_hired = true
    @agree("hire", @owner.post("/walkers", json.object().put("name", name).finish()), "ok")
  }
}

// Whatever has happened, no waiting mailbox is stuck: once the open routes have expired, walkers
// who keep asking from each corner get them all.
fn Run.finish_the_job(edit self) {
  wait(2h)
  @compare()
  @hire_everyone()
  @add_stock(1_000)
  for turn, corner in corners {
    while @ask(turn % names.size, Asking { corner, minutes: 720, bag: 60 }) {
      index = @board.routes.size - 1
      for task in copy @board.routes[index].tasks {
        @report(index, ReportForm { block: task.block, side: task.side })
      }
    }
  }

  expect @owner.get("/board").int_at("mailboxes.waiting") == 0
}

fn Run.compare(edit self) {
  // Requests take a little time, so this steps over any deadline that could fall in the next few.
  deadlines =
    @board.routes.map(route => route.expires) + @board.routes.map(route => route.expires + 48h)
  while deadlines.any(deadline => deadline - 5s < Clock.now() < deadline + 5s) { wait(10s) }

  @board.expire(Clock.now())

  expect @owner.get("/terms").body == json.encode(@board.terms)
  @compare_map()
  @compare_routes()
  @compare_mailings()
  for walker, account in @board.accounts { compare_account(@walkers[walker].get("/me"), account) }
}

fn Run.compare_map(self) {
  blocks = @owner.get("/blocks")
  expect blocks.int_at("items.size") == @board.blocks.size
  var held = 0, free = 0
  for index, id in @board.blocks.keys().sorted() {
    expect blocks.json_at("items.{index}.in_mailing") == "{@board.is_in_mailing(id)}"
    for side in Hand.all {
      unvisited = @board.numbers(id, side, :waiting).size
      waiting = if @board.is_in_mailing(id) { unvisited } else { 0 }
      delivered = @board.numbers(id, side, :delivered).size
      locked = @board.numbers(id, side, :locked)
      counts = json.object()
        .put("mailboxes", unvisited + delivered + locked.size)
        .put("delivered", delivered)
      expect blocks.json_at("items.{index}.{side.name}")
        == counts.put("waiting", waiting).put("locked", locked).finish()
      if waiting == 0 { continue }
      if @board.is_held(id, side) { held += 1 } else { free += 1 }
    }
  }

  totals = @owner.get("/board")
  expect (totals.int_at("sides.held"), totals.int_at("sides.free")) == (held, free)
  expect totals.int_at("flyers.on_hand") == @board.on_hand()
  expect totals.int_at("flyers.scrapped") == @board.scrapped
  fates = ["on_hand", "scrapped", "delivered", "lost", "carried"]
  expect fates.sum(name => totals.int_at("flyers.{name}")) == @board.received
}

fn Run.compare_mailings(self) {
  listed = @owner.get("/mailings?limit=200")
  expect listed.int_at("items.size") == @board.mailing()
  var delivered = 0, earned = 0
  for number in 1..=@board.mailing() {
    item = "items.{@board.mailing() - number}"
    mailboxes = @board.mailboxes_of(number)
    expect listed.int_at("{item}.mailboxes.total") == mailboxes.size
    for mark in Mark.all {
      expect listed.int_at("{item}.mailboxes.{mark.name}")
        == mailboxes.count(box => box.mark == mark)
    }

    routes = @board.routes.filter(route => route.mailing == number)
    cents = listed.int_at("{item}.cents_earned")
    expect cents == routes.sum(route => route.delivered * route.rate)
    delivered += listed.int_at("{item}.mailboxes.delivered")
    earned += cents
  }

  expect delivered == @board.accounts.sum(account => account.delivered)
  expect earned == @board.accounts.sum(account => account.earned)
}

fn Run.compare_routes(self) {
  listed = json.try_decode<List<Listed>>(@owner.get("/routes?limit=200").json_at("items"))
  expect listed == @board.routes.reversed().map(route => Listed {
    id: route.id,
    status: route.status.name,
    delivered: route.delivered,
    mailing: route.mailing,
  })
}

data Listed is json.Json { id: Text, status: Text, delivered: Int, mailing: Int }

fn compare_account(shown: Reply, account: Account) {
  flyers = ["issued", "delivered", "returned", "lost", "carried"].map(
    name => shown.int_at("flyers.{name}")
  )
  expect flyers
    == [account.issued, account.delivered, account.returned, account.lost, account.carried()]
  cents = ["earned", "paid", "owed"].map(name => shown.int_at("cents.{name}"))
  expect cents == [account.earned, account.paid, account.earned - account.paid]
}
