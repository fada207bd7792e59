// These tests break each rule in rules/ on purpose. The handlers never do, so nothing else would
// notice if a rule were weakened or removed. A change that breaks several gets the first one's
// name, in the order of `State.rules`.
import error
import ./loops { Drop, Loop, Outing, Pace, Step }
import ./reports { ReportForm }
import ./rollover { NextMailing }
import ./routes { Report, Status }
import ./stock
import ./streets { Mailbox, MailboxNumber, NotWaiting, Side, Survey }
import ./team

fn block(from: Str, to: Str) -> Block {
  Block(Survey { street: "Mill Lane", from, to, metres: 100, left: 2, right: 2 })
}

// Has corners a and b, the block ab, 90 flyers in stock, and Ann, who carries 10 and is owed 50
// cents.
fn small_board() -> State {
  var state = State {}
  for id in ["a", "b"] { state.corners.put(id, Corner { name: "Corner" }) }
  state.blocks.put("ab", block("a", "b"))
  state.terms = Terms { cents_per_flyer: 10 }
  state.stock = Stock { received: 100, on_hand: 90 }
  var ann = Walker { name: "ann" }
  ann.flyers.issue(10)
  ann.wages.earn(50)
  state.walkers.put("ann", ann)
  state
}

// Returns the rule that `user_id` would break by making this edit, or none if it's allowed.
fn broken_rule(user_id: Str, make_edit: fn(edit State) fails error.Error | NotWaiting) -> Text? {
  broken_from(small_board(), user_id, make_edit)
}

fn broken_from(
  before: State,
  user_id: Str,
  make_edit: fn(edit State) fails error.Error | NotWaiting,
  time: Moment = Moment.epoch(),
) -> Text? {
  role = if user_id == "owner" { owner_role } else { 0 }
  var after = copy before, tx = saved_state.fake_tx(user_id, time, role: role)
  make_edit(edit after)
  saved_state.run_rules(before, after, edit tx)
  tx.broken_rule.map(failure => "{failure.text()}")
}

fn add_corners(edit state: State, count: Int) {
  for number in 0..count { state.corners.put("c{number}", Corner { name: "Corner" }) }
}

test "only the owner changes the map" {
  expect broken_rule("owner", state => add_corners(edit state, 1)) is none
  expect broken_rule("ann", state => add_corners(edit state, 1)) == "only the owner changes the map"
  expect broken_rule("ann", state => state.blocks.remove("ab")) == "only the owner changes the map"
}

test "a block runs between corners of the map" {
  rule = "a block runs between corners of the map"
  expect broken_rule("owner", state => state.blocks.put("ba", block("b", "a"))) is none
  expect broken_rule("owner", state => state.blocks.put("az", block("a", "z"))) == rule
  expect broken_rule("owner", state => state.blocks.put("za", block("z", "a"))) == rule
  expect broken_rule("owner", state => state.corners.remove("b")) == rule
}

test "no block is given the same corner at both ends" {
  var before = small_board()
  before.blocks.put("ring", block("a", "a"))
  corrected = each(Block { ..block("a", "a"), metres: 900 }, block("a", "b"))
  expect broken_from(before, "owner", state => state.blocks.put("ring", corrected)) is none
  for (id, corner) in [("new", "a"), ("ab", "a"), ("ab", "b"), ("ring", "b")] {
    expect broken_from(before, "owner", state => state.blocks.put(id, block(corner, corner)))
      == "no block is given the same corner at both ends"
  }
}

test "the map has at most 5,000 corners" {
  expect broken_rule("owner", state => add_corners(edit state, 4_998)) is none
  expect broken_rule("owner", state => add_corners(edit state, 4_999)) == "The map is full."
}

fn add_blocks(edit state: State, count: Int) {
  for number in 0..count { state.blocks.put("b{number}", block("a", "b")) }
}

test "the map has at most 5,000 blocks" {
  expect broken_rule("owner", state => add_blocks(edit state, 4_999)) is none
  expect broken_rule("owner", state => add_blocks(edit state, 5_000)) == "The map is full."
}

test "only the owner hires and dismisses" {
  expect broken_rule("owner", state => state.walkers.put("bob", Walker { name: "bob" })) is none
  expect broken_rule("bob", state => state.walkers.put("bob", Walker { name: "bob" }))
    == "only the owner hires and dismisses"
}

test "only the owner adds to the stock" {
  rule = "only the owner adds to the stock"
  expect broken_rule("owner", state => stock.receive(edit state, 5)) is none
  expect broken_rule("owner", state => { _ = stock.take_back(edit state, "ann", 5) }) is none
  expect broken_rule("ann", state => stock.receive(edit state, 5)) == rule
  expect broken_rule("ann", state => { _ = stock.take_back(edit state, "ann", 5) }) == rule
}

test "a walker changes only their own account" {
  expect broken_rule("ann", state => { _ = stock.record_loss(edit state, "ann", 1) }) is none
  expect broken_rule("bob", state => { _ = stock.record_loss(edit state, "ann", 1) })
    == "a walker changes only their own account"
}

fn with_loss() -> State {
  var state = small_board()
  _ = stock.record_loss(edit state, "ann", 10)
  state
}

fn find_one(edit state: State) { _ = stock.record_find(edit state, "ann", 1) }

test "no walker reports a find for another" {
  expect broken_from(with_loss(), each("ann", "owner"), find_one) is none
  expect broken_from(with_loss(), "bob", find_one) == "a walker changes only their own account"
}

test "a find goes into the bag, and earns nothing" {
  expect broken_from(with_loss(), "ann", state => {
    find_one(edit state)
    _ = state.walkers.update("ann", ann => {
      if each(true, false) { ann.wages.earn(10) } else { ann.flyers.take_out(1, :delivered) }
    })
  }) == "a find goes into the bag, and earns nothing"
}

test "every flyer is in stock, scrapped or in a walker's ledger" {
  rule = "every flyer is in stock, scrapped or in a walker's ledger"
  expect broken_rule("owner", state => state.stock.on_hand -= 1) == rule
  expect broken_rule("owner", state => state.stock.scrapped += 1) == rule
  expect broken_rule("owner", state => state.walkers.remove("ann")) == rule
}

test "only the owner sets terms and records payments" {
  rule = "only the owner sets terms and records payments"
  expect broken_rule("owner", state => state.terms = Terms { cents_per_flyer: 99 }) is none
  expect broken_rule("owner", state => { _ = team.record_payment(edit state, "ann", 5) }) is none
  expect broken_rule("ann", state => state.terms = Terms { cents_per_flyer: 99 }) == rule
  expect broken_rule("ann", state => { _ = team.record_payment(edit state, "ann", 5) }) == rule
}

const first_drop = Drop { side: :left, on_your: :left, mailboxes: [1, 2] }

const first_step = Step {
  block: "ab",
  street: "Mill Lane",
  from: "a",
  to: "b",
  metres: 100,
  drop: first_drop,
}

// A route that takes this step, and comes straight back.
fn route_for(walker: Str, step: Step) -> Route {
  outing = Outing { start: "a", minutes: 60, bag: 10, pace: Terms { cents_per_flyer: 10 }.pace() }
  back = Step { ..step, from: step.to, to: step.from, drop: none }
  walk = Loop.checked(outing, [step, back]) else panic("it fits")
  Route { walker, walk, cents_per_flyer: 10, issued_at: Moment.epoch() }
}

test "a walker changes only their own routes" {
  expect broken_rule("ann", state => state.routes.put("r", route_for("ann", first_step))) is none
  expect broken_rule("bob", state => state.routes.put("r", route_for("ann", first_step)))
    == "a walker changes only their own routes"
}

test "a new route follows real blocks to waiting mailboxes" {
  step = each(
    Step { ..first_step, block: "zz" },
    Step { ..first_step, to: "z" },
    Step { ..first_step, metres: 99 },
    Step { ..first_step, drop: Drop { side: :left, on_your: :left, mailboxes: [3] } },
    Step { ..first_step, drop: Drop { ..first_drop, on_your: :right } },
  )

  expect broken_rule("ann", state => state.routes.put("r", route_for("ann", step)))
    == "a new route follows real blocks to waiting mailboxes"
}

test "a new route has each side and mailbox only once" {
  once = route_for("ann", first_step)
  steps = once.walk.steps + once.walk.steps
  route = each(
    Route { ..once, walk: Loop.checked(once.walk.outing, steps) else panic("it fits") },
    route_for("ann", Step { ..first_step, drop: Drop { ..first_drop, mailboxes: [1, 1] } }),
  )

  expect broken_rule("ann", state => state.routes.put("r", route))
    == "a new route has each side and mailbox only once"
}

test "the store refuses a second hold on a side, and a walker's second open route" {
  var state = small_board()
  state.routes.put("r", route_for("ann", first_step))
  other_side = Step { ..first_step, drop: Drop { ..first_drop, side: :right } }
  expect not state.routes.has_conflict("s", route_for("bob", other_side))
  expect state.routes.has_conflict("s", route_for("bob", first_step))
  expect state.routes.has_conflict("s", route_for("ann", other_side))
}

// Gives Ann a route, and has her deliver its two flyers.
fn deliver(edit state: State) {
  state.routes.put("r", route_for("ann", first_step))
  report_first_side(edit state)
}

fn broken_after_delivery(make_edit: fn(edit State) fails error.Error | NotWaiting) -> Text? {
  var before = small_board()
  deliver(edit before)
  broken_from(before, "owner", make_edit)
}

test "a route keeps its walker and the rate that was on offer" {
  rule = "a route keeps its walker and the rate that was on offer"
  cheap = Route { ..route_for("ann", first_step), cents_per_flyer: 1 }
  expect broken_rule("ann", state => state.routes.put("r", cheap)) == rule
  expect broken_after_delivery(state => state.routes.remove("r")) == rule
  expect broken_after_delivery(state => {
    _ = state.routes.update("r", route => route.walker = "bob")
  }) == rule

  expect broken_after_delivery(state => {
    _ = state.routes.update("r", route => route.cents_per_flyer = 1)
  }) == rule
}

test "a mailbox that has had its flyer stays that way" {
  rule = "a mailbox that has had its flyer stays that way"
  expect broken_after_delivery(state => state.blocks.put("ab", block("a", "b"))) == rule
  expect broken_after_delivery(state => state.blocks.remove("ab")) == rule
}

test "coverage, deliveries and pay move together" {
  expect broken_after_delivery(state => {
    _ = state.blocks.update("ab", ab => ab.right.mark([1], :delivered))
  }) == "each delivered flyer is in one mailbox"

  expect broken_after_delivery(state => {
    _ = state.routes.update("r", route => route.delivered += 1)
  }) == "a walker's deliveries are those of their routes"

  expect broken_after_delivery(state => {
    _ = state.walkers.update("ann", ann => ann.wages.earn(1))
  }) == "a walker earns each route's rate for each flyer delivered"
}

test "a route can't be made to expire early" {
  expect broken_from(with_route(:open), "", state => {
    _ = state.routes.update("r", route => route.status = :expired)
  }) == "a walker changes only their own routes"
}

test "a route starts now, open and unreported, at the owner's pace" {
  fresh = route_for("ann", first_step)
  hurried = Outing {
    ..fresh.walk.outing,
    pace: Pace { seconds_per_km: 1, seconds_per_mailbox: 20 },
  }

  missed = Report { delivered: [], locked: [], missed: [1, 2] }
  route = each(
    Route { ..fresh, status: :expired },
    Route { ..fresh, issued_at: Moment.epoch() + 1s },
    Route { ..fresh, reports: Map.of_pairs<Size, Report>([(0, missed)]) },
    Route { ..fresh, walk: Loop.checked(hurried, fresh.walk.steps) else panic("it fits") },
  )

  expect broken_rule("ann", state => state.routes.put("r", route))
    == "a route starts now, open and unreported, at the owner's pace"
}

// Returns the rule that the owner would break by editing Ann's route.
fn broken_by_edit(before: State, edit_route: fn(edit Route)) -> Text? {
  broken_from(before, "owner", state => { _ = state.routes.update("r", edit_route) })
}

fn with_route(status: Status) -> State {
  var state = small_board()
  state.routes.put("r", Route { ..route_for("ann", first_step), status })
  state
}

test "a route keeps its walk and its time of issue" {
  rule = "a route keeps its walk and its time of issue"
  other = route_for("ann", Step { ..first_step, drop: Drop { ..first_drop, mailboxes: [1] } })
  expect broken_by_edit(with_route(:open), route => route.walk = other.walk) == rule
  expect broken_by_edit(with_route(:open), route => route.issued_at += 1h) == rule
}

test "a route stays in the mailing that it was issued in" {
  rule = "a route stays in the mailing that it was issued in"
  ahead = Route { ..route_for("ann", first_step), mailing: 2 }
  expect broken_rule("ann", state => state.routes.put("r", ahead)) == rule
  expect broken_by_edit(with_route(:ended), route => route.mailing = 2) == rule
}

test "a closed route stays as it was closed" {
  (was, now) = (each(Status.finished, Status.ended, Status.expired), each(Status.all))
  broken = broken_by_edit(with_route(was), route => route.status = now)
  if now == was {
    expect broken is none
  } else {
    expect broken == "a closed route stays as it was closed"
  }
}

test "a route doesn't finish or expire early, even for the owner" {
  rule = "a route doesn't finish or expire early"
  expect broken_by_edit(with_route(:open), route => route.status = :ended) is none
  expect broken_by_edit(with_route(:open), route => route.status = :finished) == rule
  expect broken_by_edit(with_route(:open), route => route.status = :expired) == rule
}

test "a report stays as it was made" {
  rule = "a report stays as it was made"
  var before = small_board()
  deliver(edit before)
  expect broken_by_edit(before, route => route.reports.clear()) == rule
  expect broken_by_edit(before, route => route.reports[0] = Report {
    delivered: [1],
    locked: [2],
    missed: [],
  }) == rule
}

test "a block stays as it is under an open route" {
  rule = "a block stays as it is under an open route"
  longer = Block { ..block("a", "b"), metres: 900 }
  expect broken_from(with_route(:open), "owner", state => state.blocks.put("ab", longer)) == rule
  expect broken_from(with_route(:open), "owner", state => state.blocks.remove("ab")) == rule
  expect broken_from(with_route(:ended), "owner", state => state.blocks.put("ab", longer)) is none
}

fn report_of(
  delivered: [MailboxNumber] = [],
  locked: [MailboxNumber] = [],
  missed: [MailboxNumber] = [],
) -> Report {
  Report { delivered, locked, missed }
}

// Returns the rule that's broken by saving this report with these sides. The flyers and the pay
// follow the sides, so every total adds up.
fn broken_by_report(
  before: State,
  report: Report,
  left: [Mailbox],
  right: [Mailbox] = [:waiting, :waiting],
  index: Size = 0,
) -> Text? {
  flyers = (left + right).count(mailbox => mailbox is :delivered)
  broken_from(before, "ann", state => {
    _ = state.blocks.update("ab", ab => {
      ab.left = Side { mailboxes: left }
      ab.right = Side { mailboxes: right }
    })

    _ = state.walkers.update("ann", ann => {
      ann.flyers.take_out(flyers, :delivered)
      ann.wages.earn(10 * flyers)
    })

    _ = state.routes.update("r", route => {
      route.reports[index] = report
      route.delivered += flyers
    })
  })
}

test "a report lists just the mailboxes that its step was given" {
  rule = "a report lists just the mailboxes that its step was given"
  before = with_route(each(Status.open, Status.ended, Status.expired))
  expect broken_by_report(before, report_of([1], missed: [2]), [:delivered, :waiting]) is none
  wrong_lists: List<List<MailboxNumber>> = [[], [1], [3], [1, 2], [2, 3]]
  for missed in wrong_lists {
    expect broken_by_report(before, report_of([1], missed: missed), [:delivered, :waiting]) == rule
  }

  // The second step is empty walking, and there's no third.
  for index in 1..=2 {
    expect broken_by_report(before, report_of(), [:waiting, :waiting], index: index) == rule
  }
}

test "a side is reported only while it's still the route's" {
  status = each(Status.ended, Status.expired)
  var taken = with_route(status), turned = with_route(status)
  taken.routes.put("s", route_for("bob", first_step))
  turned.blocks.put("ab", block("b", "a"))
  for before in [taken, turned] {
    expect broken_by_report(before, report_of([1, 2]), [:delivered, :delivered])
      == "a side is reported only while it's still the route's"
  }
}

test "only the owner reports a side that a later route was given" {
  (walker, status) = (each("ann", "bob"), each(Status.ended, Status.expired, Status.finished))
  other = Route { ..route_for(walker, first_step), status }
  other_side = Step { ..first_step, drop: Drop { ..first_drop, side: :right } }
  rule = "only the owner reports a side that a later route was given"
  (id, route, broken) = each<(Text, Route, Text?)>(
    ("s", other, some(rule)),
    ("q", other, none),
    ("s", Route { ..other, mailing: 2 }, none),
    ("s", Route { ..route_for(walker, other_side), status }, none),
  )

  var before = with_route(:ended)
  before.routes.put(id, route)
  expect broken_by_report(before, report_of([1, 2]), [:delivered, :delivered]) == broken
}

fn report_first_side(edit state: State) {
  tx = saved_state.fake_tx("ann", Moment.epoch())
  _ = reports.record(edit state, tx, "r", ReportForm { block: "ab", side: :left })
}

test "only the owner reports for a dismissed walker" {
  var before = with_route(:open)
  _ = team.dismiss(edit before, "ann")
  expect broken_from(before, "owner", report_first_side) is none
  expect broken_from(before, "ann", report_first_side)
    == "only the owner reports for a dismissed walker"
}

// Ann's bag is empty, and she's issued these flyers along with her report of two.
fn broken_by_issue(user_id: Str, flyers: Size) -> Text? {
  var before = with_route(:open)
  _ = stock.record_loss(edit before, "ann", 10)
  broken_from(before, user_id, state => {
    state.stock.on_hand -= flyers
    _ = state.walkers.update("ann", ann => ann.flyers.issue(flyers))
    report_first_side(edit state)
  })
}

test "only the owner's report takes flyers from the stock, and just what the bag is short of" {
  expect broken_by_issue("owner", 2) is none
  expect broken_by_issue("ann", 2) == "only the owner's report takes flyers from the stock"
  expect broken_by_issue("owner", 3) == "a report issues just what the bag is short of"
}

// Ann's route is for an hour, so it expires after two.
const deadline = Moment.epoch() + 50h

test "only the owner reports from a route's deadline on" {
  before = with_route(each(Status.open, Status.ended, Status.expired))
  late = deadline + each(0s, 1us, 24h * 36_500)
  expect broken_from(before, "ann", report_first_side, deadline - 1us) is none
  expect broken_from(before, "owner", report_first_side, late) is none
  expect broken_from(before, "ann", report_first_side, late)
    == "only the owner reports from a route's deadline on"
}

test "a report at the very deadline is refused, even if the route has yet to be marked as expired" {
  var state = with_route(each(Status.open, Status.ended, Status.expired))
  tx = saved_state.fake_tx("ann", deadline)
  expect reports.record(edit state, tx, "r", ReportForm {
    block: "ab",
    side: :left,
  }) fails error.Error { code: "too_late", .. }
}

test "a reported side is marked as its report says" {
  rule = "a reported side is marked as its report says"
  before = with_route(each(Status.open, Status.ended, Status.expired))
  expect broken_by_report(before, report_of([1], locked: [2]), [:delivered, :locked]) is none
  expect broken_by_report(before, report_of([1], locked: [2]), [:locked, :delivered]) == rule
  expect broken_by_report(before, report_of([1], locked: [2]), [:delivered, :waiting]) == rule
  expect broken_by_report(before, report_of([1], missed: [2]), [:delivered, :locked]) == rule
  expect broken_by_report(before, report_of([1, 2]), [:waiting, :waiting], [:delivered, :delivered])
    == rule

  var gated = copy before
  lock_first_gate(edit gated)
  expect broken_by_report(gated, report_of([1, 2]), [:delivered, :delivered]) == rule
}

fn lock_first_gate(edit state: State) {
  _ = state.blocks.update("ab", ab => ab.left.mark([1], :locked))
}

test "only a report marks a mailbox" {
  rule = "only a report marks a mailbox"
  expect broken_rule("owner", lock_first_gate) == rule
  expect broken_by_report(
    with_route(:open),
    report_of([1, 2]),
    [:delivered, :delivered],
    [:locked, :waiting],
  ) == rule

  gated = Block { ..block("b", "a"), left: Side { mailboxes: [:locked] } }
  expect broken_rule("owner", state => state.blocks.put("ba", gated)) == rule
}

test "a route's deliveries are those of its reports" {
  var before = small_board()
  deliver(edit before)
  before.routes.put("s", Route { ..route_for("ann", first_step), status: :ended })
  expect broken_from(before, "ann", state => {
    _ = state.routes.update("r", route => route.delivered -= 1)
    _ = state.routes.update("s", route => route.delivered += 1)
  }) == "a route's deliveries are those of its reports"
}

test "only the owner retries a locked gate" {
  var before = small_board()
  lock_first_gate(edit before)
  expect broken_from(before, "owner", state => state.blocks.put("ab", block("a", "b"))) is none
  expect broken_from(before, "ann", state => state.blocks.put("ab", block("a", "b")))
    == "only the owner retries a locked gate"
}

fn start_next(edit state: State) {
  rollover.start(edit state, NextMailing { name: "Easter" }, Moment.epoch())
}

test "only the owner starts a mailing" {
  expect broken_rule("owner", start_next) is none
  expect broken_rule("ann", start_next) == "only the owner starts a mailing"
}

test "a mailing stays as it is until the next one starts" {
  rule = "a mailing stays as it is until the next one starts"
  expect broken_rule("owner", state => state.mailing.name = "Easter") == rule
  expect broken_rule("owner", state => state.mailing.number = 2) == rule
  expect broken_rule("owner", state => state.listed.put("ab", ())) == rule
  expect broken_rule("owner", state => {
    start_next(edit state)
    state.mailing.number = each(0, 3)
  }) == rule
}

test "a closing mailing keeps its deliveries" {
  expect broken_after_delivery(start_next) is none
  expect broken_after_delivery(state => {
    start_next(edit state)
    state.closed_blocks.remove((1, "ab"))
  }) == "a mailbox that has had its flyer stays that way"
}

test "only a late report changes a closed mailing" {
  rule = "only a late report changes a closed mailing"
  var before = small_board()
  lock_first_gate(edit before)
  start_next(edit before)
  expect broken_from(before, "owner", state => state.closed_mailings.remove(1)) == rule
  expect broken_from(before, "owner", state => state.closed_blocks.remove((1, "ab"))) == rule
  for id in ["ab", "new"] {
    expect broken_from(before, "owner", state => state.closed_blocks.put((1, id), block("a", "b")))
      == rule
  }
}

test "no mailing starts while a route is open" {
  expect broken_rule("owner", state => {
    start_next(edit state)
    state.routes.put("r", Route { ..route_for("ann", first_step), mailing: 2 })
  }) == "no mailing starts while a route is open"
}

test "a report changes only its own route's mailing" {
  var before = with_route(:ended)
  start_next(edit before)
  before.routes.put("s", Route { ..route_for("ann", first_step), mailing: 2, status: :ended })
  start_next(edit before)
  expect broken_from(before, "ann", report_first_side) is none

  // Each of these also locks a gate that the report doesn't name.
  (mailing, hand, rule) = each(
    (1, Hand.right, "only a late report changes a closed mailing"),
    (2, Hand.left, "only a late report changes a closed mailing"),
    (3, Hand.left, "only a report marks a mailbox"),
  )

  expect broken_from(before, "ann", state => {
    report_first_side(edit state)
    var ab = state.block_in(mailing, "ab") else panic("it was kept")
    ab.side(hand).mark([1], :locked)
    state.put_block_in(mailing, "ab", ab)
  }) == rule
}

test "a late report's deliveries can't go to the current mailing" {
  var before = with_route(:ended)
  start_next(edit before)
  expect broken_from(before, "ann", state => {
    report_first_side(edit state)
    state.blocks.put("ab", state.block_in(1, "ab") else panic("it was kept"))
    state.closed_blocks.put((1, "ab"), block("a", "b"))
  }) == "a reported side is marked as its report says"
}

test "a new route serves only the mailing's blocks" {
  var before = small_board()
  before.listed.put("bc", ())
  (serving, passing) =
    (route_for("ann", first_step), route_for("ann", Step { ..first_step, drop: none }))
  expect broken_from(before, "ann", state => state.routes.put("r", passing)) is none
  expect broken_from(before, "ann", state => state.routes.put("r", serving))
    == "a new route serves only the mailing's blocks"
}

fn start_with_new_flyer(edit state: State) {
  rollover.start(edit state, NextMailing { name: "Easter", new_flyer: true }, Moment.epoch())
}

test "a new flyer scraps all of the old one, and nothing else does" {
  rule = "a new flyer scraps all of the old one, and nothing else does"
  var before = small_board()
  _ = stock.record_loss(edit before, "ann", 10)
  expect broken_from(before, "owner", start_with_new_flyer) is none
  expect broken_from(before, "owner", state => {
    start_with_new_flyer(edit state)
    if each(true, false) { state.stock = before.stock } else { state.mailing.flyer_since = 1 }
  }) == rule

  // Here Ann still carries hers.
  scrapped = Stock { received: 100, on_hand: 0, scrapped: 90 }
  expect broken_rule("owner", state => state.stock = scrapped) == rule
  expect broken_rule("owner", state => {
    start_next(edit state)
    state.stock = scrapped
    state.mailing = Mailing { ..state.mailing, new_flyer: true, flyer_since: 2 }
  }) == rule
}

test "a new flyer makes every loss an old one" {
  expect broken_from(with_loss(), "owner", state => {
    start_with_new_flyer(edit state)
    _ = state.walkers.update("ann", ann => ann.old_losses = each(9, 11))
  }) == "a new flyer makes every loss an old one"
}

test "lost flyers of an old print stay lost" {
  var before = with_loss()
  start_with_new_flyer(edit before)
  expect broken_from(before, "owner", state => {
    _ = state.walkers.update("ann", ann => {
      if each(true, false) { ann.flyers.find(1) } else { ann.old_losses = each(some(9), none) }
    })
  }) == "lost flyers of an old print stay lost"
}

test "nothing is found until a walker's old losses have been counted" {
  var before = with_loss()
  _ = before.walkers.update("ann", ann => ann.old_losses = none)
  expect broken_from(before, "ann", find_one) is none
  expect broken_from(before, "ann", state => {
    _ = state.walkers.update("ann", ann => ann.flyers.find(1))
  }) == "lost flyers of an old print stay lost"
}

test "a route with an old flyer takes no report" {
  var before = with_route(:ended)
  start_next(edit before)
  before.mailing.flyer_since = 2
  expect broken_from(before, "owner", state => {
    state.mailing.flyer_since = 1
    report_first_side(edit state)
    state.mailing.flyer_since = 2
  }) == "a route with an old flyer takes no report"
}
