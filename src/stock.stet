// Flyers going into and out of the bakery's stock, going missing and turning up.
import error
import ./flyers { Ledger }
import ./state { State, Stock, Walker }

// A negative number corrects a mistake, or writes off flyers that never left the bakery.
pub fn receive(edit state: State, flyers: Int) {
  if state.stock.on_hand + flyers < 0 {
    fail error.conflict("only {state.stock.on_hand} flyers are in stock", code: "not_in_stock")
  }

  state.stock.received += flyers
  state.stock.on_hand += flyers
}

// Issues whatever the bag is short of `needed`. The caller checks that the stock has that many.
pub fn top_up(edit stock: Stock, edit bag: Ledger, needed: Size) {
  shortfall = max(needed - bag.carried, 0)
  bag.issue(shortfall)
  stock.on_hand -= shortfall
}

pub fn take_back(edit state: State, walker_id: Str, flyers: Size) -> Walker {
  var walker = error.found(state.walkers.get(walker_id))
  walker.flyers.take_out(flyers, :returned)
  state.stock.on_hand += flyers
  state.walkers.put(walker_id, walker)
  walker
}

// Losses that were saved before there were finds have no date. So that no old print is found, they
// count as old up to as many as the walker's routes of old prints left undelivered.
fn count_old_losses(state: State, walker_id: Str, walker: Walker) -> Size {
  if walker.old_losses is some(count) { return count }
  if walker.flyers.lost == 0 or state.mailing.has_first_flyer() { return 0 }

  var undelivered = 0
  for row in state.routes.all_with_key(it => it.walker, walker_id) {
    route = row.value()
    if route.mailing >= state.mailing.flyer_since { continue }
    undelivered += route.walk.flyers() - route.delivered
    if undelivered >= walker.flyers.lost { return walker.flyers.lost }
  }

  undelivered
}

pub fn record_loss(edit state: State, walker_id: Str, flyers: Size) -> Walker {
  var walker = error.found(state.walkers.get(walker_id))
  walker.old_losses = count_old_losses(state, walker_id, walker)
  walker.flyers.take_out(flyers, :lost)
  state.walkers.put(walker_id, walker)
  walker
}

// A found flyer can go out on the next route, so it has to be of the current print.
pub fn record_find(edit state: State, walker_id: Str, flyers: Size) -> Walker {
  claim if succeeds {
    (old state).walkers.row(walker_id) is some(was)
      and state.walkers.row(walker_id) is some(now)
      and flyers <= was.flyers.lost
      and now.flyers.lost == was.flyers.lost - flyers
      and now.flyers.carried == was.flyers.carried + flyers
      and now.flyers.delivered == was.flyers.delivered
      and now.flyers.returned == was.flyers.returned
  }

  var walker = error.found(state.walkers.get(walker_id))
  old_losses = count_old_losses(state, walker_id, walker)
  walker.flyers.find(flyers)
  if walker.flyers.lost < old_losses {
    fail error.conflict("{old_losses} of the lost flyers count as an old print", code: "old_flyer")
  }

  walker.old_losses = old_losses
  state.walkers.put(walker_id, walker)
  walker
}

// Takes the old print out of use. That's only possible once none of it is in a bag.
pub fn scrap(edit state: State) {
  if state.walkers.all().values().first_where(each => each.flyers.carried > 0) is some(walker) {
    refusal = error.conflict("a walker still carries the old flyer", code: "still_carried")
    fail error.with_sentence(refusal, `{walker} still carries the old flyer`, [
      ("walker", walker.name),
    ])
  }

  state.stock.scrapped += state.stock.on_hand
  state.stock.on_hand = 0
  mark_losses_old(edit state)
}

fn mark_losses_old(edit state: State) {
  claim every id: Text {
    state.walkers.row(id)?.flyers == (old state).walkers.row(id)?.flyers
  }

  claim every id: Text { has_only_old_losses(state, id) }

  ids = state.walkers.all().keys()
  for done, id in ids {
    invariant every other: Text {
      state.walkers.row(other)?.flyers == (old state).walkers.row(other)?.flyers
    }

    invariant every i in 0..done { has_only_old_losses(state, ids[i]) }

    _ = state.walkers.update(id, walker => walker.old_losses = walker.flyers.lost)
  }
}

spec fn has_only_old_losses(state: State, id: Text) -> Bool {
  if state.walkers.row(id) is some(walker) { walker.old_losses == walker.flyers.lost }
}
