// The stored data, and the rules that every change to it has to follow.
import server/saved_state { Tx }
import server/store
import ./flyers { Ledger }
import ./loops { Loop, Step }
import ./mailings { ClosedMailing, Mailing }
import ./pay { Terms, Wages }
import ./routes { Route, Status }
import ./rules/changes {
  adds_no_report, all_new_reports, all_route_edits, is_unchanged, starts_mailing,
}
import ./rules/flyer_rules
import ./rules/mailbox_rules
import ./rules/pay_rules
import ./rules/report_rules
import ./streets { Block, Corner, Hand, Side }

// The account role of the board's owner. Everyone who signs up has role 0.
pub const owner_role = 1

pub data BlockIndexes { corner: store.Index<Text> }

pub BlockIndexes is store.Indexes<Text, Block> {
  fn add_keys(edit self, _id: Text, block: Block) {
    @corner.add(block.from)
    @corner.add(block.to)
  }
}

// These count the mailboxes, by mailing.
pub data ClosedBlockIndexes { delivered: store.Index<Int>, locked: store.Index<Int> }

pub ClosedBlockIndexes is store.Indexes<(Int, Text), Block> {
  fn add_keys(edit self, key: (Int, Text), block: Block) {
    @delivered.add_amount(key.0, block.count(:delivered))
    @locked.add_amount(key.0, block.count(:locked))
  }
}

pub data RouteIndexes {
  walker: store.Index<Text>,
  status: store.Index<Text>,
  mailing: store.Index<Int>,               // with the cents that each route has earned
  serves: store.Index<(Int, Text, Text)>,  // by mailing, block and hand

  // These have only the routes that are open.
  open_for: store.Index<Text>,       // by walker
  holds: store.Index<(Text, Text)>,  // by block and hand
  crosses: store.Index<Text>,        // by block
  expires: store.Due,
}

pub RouteIndexes is store.Indexes<Text, Route> {
  fn add_keys(edit self, _id: Text, route: Route) {
    claim every name: Text {
      @status.has(name) == ((old @status).has(name) or name == route.status.name)
    }

    claim every number: Int {
      @mailing.has(number) == ((old @mailing).has(number) or number == route.mailing)
    }

    claim every number: Int, block: Text, hand: Hand {
      @serves.has((number, block, hand.name))
        == ((old @serves).has((number, block, hand.name))
          or number == route.mailing and route.serves(block, hand))
    }

    claim every block: Text, hand: Hand {
      @holds.has((block, hand.name))
        == ((old @holds).has((block, hand.name)) or route.holds(block, hand))
    }

    claim every block: Text {
      @crosses.has(block) == ((old @crosses).has(block) or route.crosses(block))
    }

    @walker.add(route.walker)
    @status.add(route.status.name)
    @mailing.add_amount(route.mailing, route.delivered * route.cents_per_flyer)
    for done, step in route.walk.steps {
      invariant every number: Int, block: Text, hand: Hand {
        @serves.has((number, block, hand.name))
          == ((old @serves).has((number, block, hand.name))
            or number == route.mailing and any i in 0..done {
              route.walk.steps[i].block == block and route.walk.steps[i].drop?.side == hand
            })
      }

      if step.drop is some(drop) { @serves.add((route.mailing, step.block, drop.side.name)) }
    }

    if route.status is not :open { return }

    // The store refuses any change that gives a unique key to two routes, and won't open on rows
    // that do. So `holds_each_side_once` is also true of rows that are older than its proof.
    sides = route.held_sides()
    for done, side in sides {
      invariant every block: Text, hand: Hand {
        @holds.has((block, hand.name))
          == ((old @holds).has((block, hand.name)) or sides[..done].has((block, hand)))
      }

      @holds.add_unique((side.0, side.1.name))
    }

    @open_for.add_unique(route.walker)
    @expires.add(route.expires_at())
    for done, step in route.walk.steps {
      invariant every block: Text {
        @crosses.has(block)
          == ((old @crosses).has(block) or any i in 0..done { route.walk.steps[i].block == block })
      }

      @crosses.add(step.block)
    }
  }
}

pub data Walker {
  name: Text,
  is_hired: Bool = true,
  flyers: Ledger = Ledger(),
  wages: Wages = Wages(),

  // How many of their lost flyers are of an old print. That's first counted at a loss, a find or a
  // new flyer.
  old_losses: Size? = none,
}

// `received` is every flyer that the bakery has had, and `on_hand` is those that are there now.
// `scrapped` is those that were on hand when a new flyer took their place.
pub data Stock { received: Int = 0, on_hand: Size = 0, scrapped: Size = 0 }

pub type State {
  pub corners: store.Table<Text, Corner> = store.Table(),
  pub blocks: store.Table<Text, Block, store.InMemory, BlockIndexes> = store.Table(),
  pub walkers: store.Table<Text, Walker> = store.Table(),  // by account id
  pub routes: store.Table<Text, Route, store.InMemory, RouteIndexes> = store.Table(),
  pub stock: Stock = Stock {},
  pub terms: Terms? = none,

  // The current mailing, whose coverage is in `blocks`.
  pub mailing: Mailing = Mailing.first(),

  // The ids of its blocks, or nothing if it has the whole map. A removed block stays listed.
  pub listed: store.Table<Text, ()> = store.Table(),

  pub closed_mailings: store.Table<Int, ClosedMailing> = store.Table(),

  // By mailing and id, each block that a closed mailing visited, or that it may get a late report
  // of. The others aren't kept, so a small mailing on a large map takes little room.
  pub closed_blocks: store.Table<(Int, Text), Block, store.InMemory, ClosedBlockIndexes> =
    store.Table(),
}

pub State is store.Tables

pub fn State.is_in_mailing(self, block: Str) -> Bool { @listed.size() == 0 or @listed.has(block) }

// A block as this mailing has it, whether that's the current one or a closed one.
pub fn State.block_in(self, mailing: Int, id: Str) -> Block? {
  if mailing == @mailing.number { @blocks.get(id) } else { @closed_blocks.get((mailing, id)) }
}

pub fn State.put_block_in(edit self, mailing: Int, id: Str, take block: Block) {
  if mailing == @mailing.number {
    @blocks.put(id, block)
  } else {
    @closed_blocks.put((mailing, id), block)
  }
}

pub fn State.is_held(self, block: Str, hand: Hand) -> Bool {
  claim result == any id: Text { @is_held_by(id, block, hand) }

  @routes.count_by(it => it.holds, (block, hand.name)) > 0
}

pub spec fn State.is_held_by(self, route_id: Text, block: Str, hand: Hand) -> Bool {
  @routes.row(route_id) is some(route) and route.holds(block, hand)
}

// Whether a route that was issued after `route_id` was given this side in this mailing. The store's
// ids are in the order that they were made, even if the clock is set back.
pub fn State.is_served_after(self, route_id: Str, mailing: Int, block: Str, hand: Hand) -> Bool {
  claim result == any id: Text {
    id > route_id
      and @routes.row(id) is some(later)
      and later.mailing == mailing
      and later.serves(block, hand)
  }

  @routes.all_with_key(it => it.serves, (mailing, block, hand.name)).keys().any(id => id > route_id)
}

spec fn State.holds_each_side_once(self) -> Bool {
  every first: Text, second: Text, block: Text, hand: Hand {
    if @is_held_by(first, block, hand) and @is_held_by(second, block, hand) { first == second }
  }
}

pub proof fn new_board_holds_each_side_once() { claim State {}.holds_each_side_once() }

pub const database = saved_state.Database<State>.new()

pub State is saved_state.Stored {
  keeps_members = true

  // This runs after every change. If a rule is broken, nothing is saved.
  fn rules(before: State, after: State, edit tx: Tx) {
    // A new table won't compile until it's listed here.
    State {
      corners,
      blocks,
      walkers,
      routes,
      stock,
      terms,
      mailing,
      listed,
      closed_mailings,
      closed_blocks,
    } = after

    flyer_rules.enforce(before, after, edit tx)
    pay_rules.enforce(before, after, edit tx)
    report_rules.enforce(before, after, edit tx)
    mailbox_rules.enforce(before, after, edit tx)

    is_owner = tx.role >= owner_role

    // Who may change what.
    same_map = is_unchanged(before.corners, corners)
      and blocks.all_changes(before.blocks, (_, was, now) => was?.survey() == now?.survey())
    kept_map = tx.keeps_rule("only the owner changes the map", is_owner or same_map)
    proved require kept_map

    same_team = walkers.all_changes(before.walkers, (_, was, now) => was?.is_hired == now?.is_hired)
    kept_team = tx.keeps_rule("only the owner hires and dismisses", is_owner or same_team)
    proved require kept_team

    same_stock = stock.received == before.stock.received
      and walkers.total_change(before.walkers, walker => walker.flyers.returned) == 0
    kept_stock = tx.keeps_rule("only the owner adds to the stock", is_owner or same_stock)
    proved require kept_stock

    same_pay = terms == before.terms
      and walkers.total_change(before.walkers, walker => walker.wages.paid) == 0
    kept_pay = tx.keeps_rule("only the owner sets terms and records payments", is_owner or same_pay)
    proved require kept_pay

    own_account = walkers.all_changes(before.walkers, (id, _, _) => id == tx.user_id)
    kept_own_account =
      tx.keeps_rule("a walker changes only their own account", is_owner or own_account)
    proved require kept_own_account

    own_routes = routes.all_changes(before.routes, (_, was, now) => {
      (was else now)?.walker == tx.user_id or is_expiry(was, now, tx.now)
    })

    kept_own_routes =
      tx.keeps_rule("a walker changes only their own routes", is_owner or own_routes)
    proved require kept_own_routes

    // A route is a record of what happened, so it's only ever added to.
    starts_open = routes.all_changes(before.routes, (_, was, now) => {
      was is not none or now is some(route) and is_fresh(route, before.terms, tx.now)
    })

    kept_starts_open =
      tx.keeps_rule("a route starts now, open and unreported, at the owner's pace", starts_open)
    proved require kept_starts_open

    same_walk = all_route_edits(before, after, (was, now) => {
      now.walk == was.walk and now.issued_at == was.issued_at
    })

    kept_walk = tx.keeps_rule("a route keeps its walk and its time of issue", same_walk)
    proved require kept_walk

    same_mailing = routes.all_changes(before.routes, (_, was, now) => {
      now?.mailing == (was?.mailing else mailing.number)
    })

    kept_mailing = tx.keeps_rule("a route stays in the mailing that it was issued in", same_mailing)
    proved require kept_mailing

    stays_closed =
      all_route_edits(before, after, (was, now) => was.status is :open or now.status == was.status)
    kept_closed = tx.keeps_rule("a closed route stays as it was closed", stays_closed)
    proved require kept_closed

    closes_rightly = all_route_edits(before, after, (was, now) => {
      was.status is not :open or has_earned_status(now, tx.now)
    })

    kept_closing = tx.keeps_rule("a route doesn't finish or expire early", closes_rightly)
    proved require kept_closing

    kept_latest = tx.keeps_rule(
      "only the owner reports a side that a later route was given",
      is_owner or report_rules.reports_are_on_latest_routes(before, after),
    )
    proved require kept_latest

    still_hired = all_new_reports(before, after, (route, _, _) => {
      before.walkers.get(route.walker)?.is_hired == true
    })

    kept_hired =
      tx.keeps_rule("only the owner reports for a dismissed walker", is_owner or still_hired)
    proved require kept_hired

    is_unreported = adds_no_report(before, after)
    kept_on_hand = tx.keeps_rule(
      "only the owner's report takes flyers from the stock",
      is_owner or is_unreported or stock.on_hand == before.stock.on_hand,
    )
    proved require kept_on_hand

    // This doesn't call `Route.deadline`, or a slip there would change the rule too.
    in_time = all_route_edits(before, after, (was, now) => {
      tx.now < was.expires_at() + 48h
        or now.delivered == was.delivered and was.keeps_reports_of(now)
    })

    kept_deadline =
      tx.keeps_rule("only the owner reports from a route's deadline on", is_owner or in_time)
    proved require kept_deadline

    stays_locked = blocks.all_changes(before.blocks, (_, was, now) => {
      block = was else return true
      block.left.stays_locked_in(now?.left else Side {})
        and block.right.stays_locked_in(now?.right else Side {})
    })

    kept_locked = tx.keeps_rule("only the owner retries a locked gate", is_owner or stays_locked)
    proved require kept_locked

    // One mailing follows another.
    closing = before.mailing.number
    is_start = starts_mailing(before, after)
    kept_starter = tx.keeps_rule("only the owner starts a mailing", is_owner or not is_start)
    proved require kept_starter

    in_turn = if is_start {
      mailing.number > closing and mailing.number - 1 == closing and closed_mailings.has(closing)
    } else {
      mailing == before.mailing and is_unchanged(before.listed, listed)
    }

    kept_turn = tx.keeps_rule("a mailing stays as it is until the next one starts", in_turn)
    proved require kept_turn

    same_history = closed_mailings.all_changes(before.closed_mailings, (number, was, _) => {
      was is none and is_start and number == closing
    })
      and closed_blocks.all_changes(before.closed_blocks, (key, was, now) => {
        block = was else return is_start and key.0 == closing and now == before.blocks.get(key.1)
        mailbox_rules.differs_only_by_reports(before, after, key, block, now else return false)
      })

    kept_history = tx.keeps_rule("only a late report changes a closed mailing", same_history)
    proved require kept_history

    stays_inside = routes.all_new_values(
      before.routes,
      route => route.walk,
      walk => {
        walk.steps.all(step => step.drop is none or after.is_in_mailing(step.block))
      },
    )

    tx.guard_rule("a new route serves only the mailing's blocks", stays_inside)

    // An old print never goes out again.
    scrapped = stock.scrapped - before.stock.scrapped
    changes_print_rightly = if is_start and mailing.new_flyer {
      mailing.flyer_since == mailing.number
        and scrapped == before.stock.on_hand
        and walkers.all().values().all(walker => walker.flyers.carried == 0)
        and stock.on_hand == 0
    } else {
      mailing.flyer_since == before.mailing.flyer_since and scrapped == 0
    }

    kept_print = tx.keeps_rule(
      "a new flyer scraps all of the old one, and nothing else does",
      changes_print_rightly,
    )
    proved require kept_print

    writes_off = not (is_start and mailing.new_flyer)
      or walkers.all().values().all(walker => walker.old_losses == walker.flyers.lost)
    kept_write_off = tx.keeps_rule("a new flyer makes every loss an old one", writes_off)
    proved require kept_write_off

    stays_lost = walkers.all_changes(before.walkers, (_, was, now) => {
      (a, b) = (was else return true, now else return false)
      if is_start and mailing.new_flyer { return true }
      count = (a.old_losses else b.old_losses) else return b.flyers.lost == a.flyers.lost
      b.old_losses == count and b.flyers.lost >= min(a.flyers.lost, count)
    })

    kept_old_losses = tx.keeps_rule("lost flyers of an old print stay lost", stays_lost)
    proved require kept_old_losses

    same_print =
      all_new_reports(before, after, (route, _, _) => route.mailing >= mailing.flyer_since)
    kept_old_flyer = tx.keeps_rule("a route with an old flyer takes no report", same_print)
    proved require kept_old_flyer

    // Nothing gets in an open route's way.
    starts_idle = not is_start or routes.count_by(it => it.status, Status.open.name) == 0
    kept_idle = tx.keeps_rule("no mailing starts while a route is open", starts_idle)
    proved require kept_idle

    leaves_walks_true = blocks.all_changes(before.blocks, (id, was, now) => {
      was?.survey() == now?.survey() or routes.count_by(it => it.crosses, id) == 0
    })

    kept_walks_true = tx.keeps_rule("a block stays as it is under an open route", leaves_walks_true)
    proved require kept_walks_true

    // The unique index `holds` guards this one.
    if not tx.skips_proof {
      proved require if before.holds_each_side_once() { after.holds_each_side_once() }
    }

    // Older data may have such a block, so this is about a change of corners.
    no_new_rings = blocks.all_changes(before.blocks, (_, was, now) => {
      block = now else return true
      block.from != block.to or was?.from == block.from and was?.to == block.to
    })

    kept_two_corners = tx.keeps_rule("no block is given the same corner at both ends", no_new_rings)
    proved require kept_two_corners

    // Routes and blocks fit the map. These rest on the planner or on a quota, so they are only
    // guarded.
    follows_map = routes.all_new_values(
      before.routes,
      route => route.walk,
      walk => {
        walk.steps.all(step => blocks.get(step.block) is some(block) and is_true_to(step, block))
      },
    )
    tx.guard_rule("a new route follows real blocks to waiting mailboxes", follows_map)

    no_repeats = routes.all_new_values(before.routes, route => route.walk, has_no_repeats)
    tx.guard_rule("a new route has each side and mailbox only once", no_repeats)

    has_corners = blocks.all_new_values(before.blocks, block => block.from, id => corners.has(id))
      and blocks.all_new_values(before.blocks, block => block.to, id => corners.has(id))
      and corners.all_changes(before.corners, (id, _, _) => {
        corners.has(id) or blocks.count_by(it => it.corner, id) == 0
      })

    tx.guard_rule("a block runs between corners of the map", has_corners)

    // A route is planned while other writers wait, so this bounds that wait too.
    is_small = corners.size() <= 5_000 and blocks.size() <= 5_000
    tx.guard_rule("the map is within its quota", is_small, message: "The map is full.")
  }
}

fn is_fresh(route: Route, terms: Terms?, time: Moment) -> Bool {
  route.status is :open
    and route.reports.is_empty()
    and route.delivered == 0
    and route.issued_at == time
    and route.walk.outing.pace == terms?.pace()
}

fn has_earned_status(route: Route, time: Moment) -> Bool {
  match route.status {
    :open | :ended => true
    :expired => time >= route.expires_at()
    :finished => route.is_fully_reported()
  }
}

// The server does this by itself, for no user.
fn is_expiry(was: Route?, now: Route?, time: Moment) -> Bool {
  was is some(route) and time >= route.expires_at() and now == Route { ..route, status: :expired }
}

fn is_true_to(step: Step, block: Block) -> Bool {
  ends = (step.from, step.to)
  if ends != (block.from, block.to) and ends != (block.to, block.from) { return false }
  if step.metres != block.metres { return false }
  drop = step.drop else return true
  step.is_numbered_as(block)
    and drop.mailboxes.all(number => block.side(drop.side).is_waiting(number))
}

// A step that repeated a side or a mailbox could never be reported as delivered.
fn has_no_repeats(walk: Loop) -> Bool {
  var sides = Set<(Text, Hand)>()
  for step in walk.steps {
    drop = step.drop else continue
    if sides.has((step.block, drop.side)) { return false }
    if Set.of(drop.mailboxes).size != drop.mailboxes.size { return false }
    sides.add((step.block, drop.side))
  }

  true
}
