// Who may see and do what. An endpoint that's for the owner alone takes `http.Staff`, and the
// others ask here.
import error
import server/http
import server/saved_state { Tx }
import ./routes { Route }
import ./state { State, Walker, owner_role }
import ./streets { Hand }

pub check Viewer { pub readonly id: Text, pub readonly is_owner: Bool }

pub fn viewer_for(caller: http.SignedIn<Text>) -> Viewer {
  claim result.id == caller.id, result.is_owner == (caller.role >= owner_role)

  Viewer { id: caller.id, is_owner: caller.role >= owner_role }
}

// Use this inside a change, so that the rules are about the same person.
pub fn writer_for(tx: Tx) -> Viewer {
  claim result.id == tx.user_id, result.is_owner == (tx.role >= owner_role)

  Viewer { id: tx.user_id, is_owner: tx.role >= owner_role }
}

// Anyone can make an account, so the board is only for the owner and those who work
// for her.
pub fn check_on_team(state: State, viewer: Viewer) {
  claim succeeds == (viewer.is_owner or state.walkers.row(viewer.id)?.is_hired == true)

  if not viewer.is_owner { _ = hired_walker(state, viewer.id) }
}

pub fn hired_walker(state: State, id: Str) -> Walker {
  claim if succeeds {
    state.walkers.row(id) is some(saved) and identical(saved, result)
  }

  claim succeeds == (state.walkers.row(id)?.is_hired == true)

  if state.walkers.get(id) is some(found) and found.is_hired { return found }
  fail error.forbidden("only a hired walker can do that", code: "not_hired")
}

// Someone else's account gets 404, as if it didn't exist. A dismissed walker still sees their own,
// since they may be owed pay.
pub fn walker(state: State, viewer: Viewer, id: Str) -> Walker {
  claim if succeeds { viewer.is_owner or id == viewer.id }

  if not viewer.is_owner and id != viewer.id { fail error.not_found() }
  error.found(state.walkers.get(id))
}

pub fn Viewer.may_see(self, found: Route) -> Bool {
  claim result == (@is_owner or found.walker == @id)

  @is_owner or found.walker == @id
}

pub fn route(state: State, viewer: Viewer, id: Str) -> Route {
  claim if succeeds { viewer.is_owner or result.walker == viewer.id }

  found = error.found(state.routes.get(id))
  if not viewer.may_see(found) { fail error.not_found() }
  found
}

// This goes by the time and not the status, since a route whose expiry fell while the server was
// down is still open for a moment after it starts.
pub fn check_in_time(viewer: Viewer, reported: Route, now: Moment) {
  claim succeeds == (viewer.is_owner or now < reported.expires_at() + 48h)

  if not viewer.is_owner and now >= reported.deadline() {
    fail error.conflict("only the owner can report this route now", code: "too_late")
  }
}

// The board can't know who walked a side that two routes were given. So it takes the word of the
// walker who had it last, or the owner's.
pub fn may_claim_side(
  state: State,
  viewer: Viewer,
  route_id: Str,
  mailing: Int,
  block: Str,
  hand: Hand,
) -> Bool {
  viewer.is_owner or not state.is_served_after(route_id, mailing, block, hand)
}

// How many flyers a report may take from the stock, if the walker's bag is short. The owner knows
// whether she handed over more than the board issued.
pub fn stock_for_reports(state: State, viewer: Viewer) -> Size {
  if viewer.is_owner { state.stock.on_hand } else { 0 }
}
