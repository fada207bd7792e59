// Changes to the walkers' accounts.
import error
import ./dispatch
import ./state { State, Walker }

// Someone who is hired again keeps their old account.
pub fn hire(edit state: State, id: Str, name: Str) -> Walker {
  var walker = state.walkers.get(id) else Walker { name }
  walker.is_hired = true
  state.walkers.put(id, walker)
  walker
}

pub fn dismiss(edit state: State, id: Str) -> Walker {
  var walker = error.found(state.walkers.get(id))
  if state.routes.find(it => it.open_for, id) is some((route_id, _)) {
    _ = dispatch.end_route(edit state, route_id)
  }

  walker.is_hired = false
  state.walkers.put(id, walker)
  walker
}

// The money itself changes hands outside the board.
pub fn record_payment(edit state: State, id: Str, cents: Size) -> Walker {
  var walker = error.found(state.walkers.get(id))
  walker.wages.pay(cents)
  state.walkers.put(id, walker)
  walker
}
