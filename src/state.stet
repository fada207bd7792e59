// The stored data, with its indexes and lookups. The rules that every change has to follow are in
// rules/, and are listed at the end of this file.
import server/saved_state { Tx }
import server/store
import ./flyers { Ledger }
import ./mailings { ClosedMailing, Mailing }
import ./pay { Terms, Wages }
import ./routes { Route }
import ./rules/flyer_rules
import ./rules/mailbox_rules
import ./rules/mailing_rules
import ./rules/map_rules
import ./rules/pay_rules
import ./rules/permission_rules
import ./rules/print_rules
import ./rules/report_rules
import ./rules/route_rules
import ./streets { Block, Corner, Hand }

// The account role of the board's owner. Everyone who signs up has role 0.
pub const owner_role = 1

pub data BlockIndexes { corner: store.Index<Text> }

pub BlockIndexes is store.Indexes<Text, Block> {
  fn add_keys(edit self, _id: Text, block: Block) {
    @corner.add(block.from)
    @corner.add(block.to)
  }
}

// These count the mailboxes, by mailing.
pub data ClosedBlockIndexes { delivered: store.Index<Int>, locked: store.Index<Int> }

pub ClosedBlockIndexes is store.Indexes<(Int, Text), Block> {
  fn add_keys(edit self, key: (Int, Text), block: Block) {
    @delivered.add_amount(key.0, block.count(:delivered))
    @locked.add_amount(key.0, block.count(:locked))
  }
}

pub data RouteIndexes {
  walker: store.Index<Text>,
  status: store.Index<Text>,
  mailing: store.Index<Int>,               // with the cents that each route has earned
  serves: store.Index<(Int, Text, Text)>,  // by mailing, block and hand

  // These have only the routes that are open.
  open_for: store.Index<Text>,       // by walker
  holds: store.Index<(Text, Text)>,  // by block and hand
  crosses: store.Index<Text>,        // by block
  expires: store.Due,
}

pub RouteIndexes is store.Indexes<Text, Route> {
  fn add_keys(edit self, _id: Text, route: Route) {
    claim every name: Text {
      @status.has(name) == ((old @status).has(name) or name == route.status.name)
    }

    claim every number: Int {
      @mailing.has(number) == ((old @mailing).has(number) or number == route.mailing)
    }

    claim every number: Int, block: Text, hand: Hand {
      @serves.has((number, block, hand.name))
        == ((old @serves).has((number, block, hand.name))
          or number == route.mailing and route.serves(block, hand))
    }

    claim every block: Text, hand: Hand {
      @holds.has((block, hand.name))
        == ((old @holds).has((block, hand.name)) or route.holds(block, hand))
    }

    claim every block: Text {
      @crosses.has(block) == ((old @crosses).has(block) or route.crosses(block))
    }

    @walker.add(route.walker)
    @status.add(route.status.name)
    @mailing.add_amount(route.mailing, route.delivered * route.cents_per_flyer)
    for done, step in route.walk.steps {
      invariant every number: Int, block: Text, hand: Hand {
        @serves.has((number, block, hand.name))
          == ((old @serves).has((number, block, hand.name))
            or number == route.mailing and any i in 0..done {
              route.walk.steps[i].block == block and route.walk.steps[i].drop?.side == hand
            })
      }

      if step.drop is some(drop) { @serves.add((route.mailing, step.block, drop.side.name)) }
    }

    if route.status is not :open { return }

    // The store refuses any change that gives a unique key to two routes, and won't open on rows
    // that do. So `holds_each_side_once` is also true of rows that are older than its proof.
    sides = route.held_sides()
    for done, side in sides {
      invariant every block: Text, hand: Hand {
        @holds.has((block, hand.name))
          == ((old @holds).has((block, hand.name)) or sides[..done].has((block, hand)))
      }

      @holds.add_unique((side.0, side.1.name))
    }

    @open_for.add_unique(route.walker)
    @expires.add(route.expires_at())
    for done, step in route.walk.steps {
      invariant every block: Text {
        @crosses.has(block)
          == ((old @crosses).has(block) or any i in 0..done { route.walk.steps[i].block == block })
      }

      @crosses.add(step.block)
    }
  }
}

pub data Walker {
  name: Text,
  is_hired: Bool = true,
  flyers: Ledger = Ledger(),
  wages: Wages = Wages(),

  // How many of their lost flyers are of an old print. That's first counted at a loss, a find or a
  // new flyer.
  old_losses: Size? = none,
}

// `received` is every flyer that the bakery has had, and `on_hand` is those that are there now.
// `scrapped` is those that were on hand when a new flyer took their place.
pub data Stock { received: Int = 0, on_hand: Size = 0, scrapped: Size = 0 }

pub type State {
  pub corners: store.Table<Text, Corner> = store.Table(),
  pub blocks: store.Table<Text, Block, store.InMemory, BlockIndexes> = store.Table(),
  pub walkers: store.Table<Text, Walker> = store.Table(),  // by account id
  pub routes: store.Table<Text, Route, store.InMemory, RouteIndexes> = store.Table(),
  pub stock: Stock = Stock {},
  pub terms: Terms? = none,

  // The current mailing, whose coverage is in `blocks`.
  pub mailing: Mailing = Mailing.first(),

  // The ids of its blocks, or nothing if it has the whole map. A removed block stays listed.
  pub listed: store.Table<Text, ()> = store.Table(),

  pub closed_mailings: store.Table<Int, ClosedMailing> = store.Table(),

  // By mailing and id, each block that a closed mailing visited, or that it may get a late report
  // of. The others aren't kept, so a small mailing on a large map takes little room.
  pub closed_blocks: store.Table<(Int, Text), Block, store.InMemory, ClosedBlockIndexes> =
    store.Table(),
}

pub State is store.Tables

pub fn State.is_in_mailing(self, block: Str) -> Bool { @listed.size() == 0 or @listed.has(block) }

// A block as this mailing has it, whether that's the current one or a closed one.
pub fn State.block_in(self, mailing: Int, id: Str) -> Block? {
  if mailing == @mailing.number { @blocks.get(id) } else { @closed_blocks.get((mailing, id)) }
}

pub fn State.put_block_in(edit self, mailing: Int, id: Str, take block: Block) {
  if mailing == @mailing.number {
    @blocks.put(id, block)
  } else {
    @closed_blocks.put((mailing, id), block)
  }
}

pub fn State.is_held(self, block: Str, hand: Hand) -> Bool {
  claim result == any id: Text { @is_held_by(id, block, hand) }

  @routes.count_by(it => it.holds, (block, hand.name)) > 0
}

pub spec fn State.is_held_by(self, route_id: Text, block: Str, hand: Hand) -> Bool {
  @routes.row(route_id) is some(route) and route.holds(block, hand)
}

// Whether a route that was issued after `route_id` was given this side in this mailing. The store's
// ids are in the order that they were made, even if the clock is set back.
pub fn State.is_served_after(self, route_id: Str, mailing: Int, block: Str, hand: Hand) -> Bool {
  claim result == any id: Text {
    id > route_id
      and @routes.row(id) is some(later)
      and later.mailing == mailing
      and later.serves(block, hand)
  }

  @routes.all_with_key(it => it.serves, (mailing, block, hand.name)).keys().any(id => id > route_id)
}

spec fn State.holds_each_side_once(self) -> Bool {
  every first: Text, second: Text, block: Text, hand: Hand {
    if @is_held_by(first, block, hand) and @is_held_by(second, block, hand) { first == second }
  }
}

pub proof fn new_board_holds_each_side_once() { claim State {}.holds_each_side_once() }

pub const database = saved_state.Database<State>.new()

pub State is saved_state.Stored {
  keeps_members = true

  // This runs after every change. If a rule is broken, nothing is saved, and the log names the
  // first such rule. The map's come last, so that "The map is full." never hides a bug.
  fn rules(before: State, after: State, edit tx: Tx) {
    // A new table won't compile until it's listed here, as a reminder to give it rules.
    State {
      corners: _,
      blocks: _,
      walkers: _,
      routes: _,
      stock: _,
      terms: _,
      mailing: _,
      listed: _,
      closed_mailings: _,
      closed_blocks: _,
    } = after

    flyer_rules.enforce(before, after, edit tx)
    pay_rules.enforce(before, after, edit tx)
    report_rules.enforce(before, after, edit tx)
    mailbox_rules.enforce(before, after, edit tx)
    permission_rules.enforce(before, after, edit tx)
    route_rules.enforce(before, after, edit tx)
    mailing_rules.enforce(before, after, edit tx)
    print_rules.enforce(before, after, edit tx)
    map_rules.enforce(before, after, edit tx)

    // The unique index `holds` guards this one. It has to stay in this function, which passes the
    // modules' proofs on to each endpoint only while it has a `proved require` of its own.
    if not tx.skips_proof {
      proved require if before.holds_each_side_once() { after.holds_each_side_once() }
    }
  }
}
