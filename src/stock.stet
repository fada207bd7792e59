// Flyers going into and out of the bakery's stock, going missing and turning up.
import error
import ./state { State, Walker }

// A negative number corrects a mistake, or writes off flyers that never left the bakery.
pub fn receive(edit state: State, flyers: Int) {
  if state.stock.on_hand + flyers < 0 {
    fail error.conflict("only {state.stock.on_hand} flyers are in stock", code: "not_in_stock")
  }

  state.stock.received += flyers
  state.stock.on_hand += flyers
}

pub fn take_back(edit state: State, walker_id: Str, flyers: Size) -> Walker {
  var walker = error.found(state.walkers.get(walker_id))
  walker.flyers.take_out(flyers, :returned)
  state.stock.on_hand += flyers
  state.walkers.put(walker_id, walker)
  walker
}

pub fn record_loss(edit state: State, walker_id: Str, flyers: Size) -> Walker {
  var walker = error.found(state.walkers.get(walker_id))
  walker.flyers.take_out(flyers, :lost)
  state.walkers.put(walker_id, walker)
  walker
}

// A found flyer can go out on the next route, so it has to be of the current print.
pub fn record_find(edit state: State, walker_id: Str, flyers: Size) -> Walker {
  var walker = error.found(state.walkers.get(walker_id))
  walker.flyers.find(flyers)
  if walker.flyers.lost < walker.old_losses {
    fail error.conflict(
      "{walker.old_losses} of the lost flyers count as an old print",
      code: "old_flyer",
    )
  }

  state.walkers.put(walker_id, walker)
  walker
}

// Takes the old print out of use. That's only possible once none of it is in a bag.
pub fn scrap(edit state: State) {
  if state.walkers.all().values().first_where(each => each.flyers.carried > 0) is some(walker) {
    refusal = error.conflict("a walker still carries the old flyer", code: "still_carried")
    fail error.with_sentence(refusal, `{walker} still carries the old flyer`, [
      ("walker", walker.name),
    ])
  }

  state.stock.scrapped += state.stock.on_hand
  state.stock.on_hand = 0
  for (id, walker) in state.walkers.all().to_list() {
    state.walkers.put(id, Walker { ..walker, old_losses: walker.flyers.lost })
  }
}
