// Giving out routes, and taking them back.
import error
import server/saved_state { Tx }
import ./access
import ./loops { BagSize, Loop, Minutes, Outing }
import ./planner/planner
import ./routes { Route }
import ./state { State }
import ./stock
import ./streets { Hand, MapId }
import ./pay { Terms }

// Routes are kept for good, so this bounds what one walker can store.
const max_routes_a_day = 50

// Plans a route for whoever the change is for, and tops up their bag from the stock. Planning is
// part of the change, so that two walkers who ask at once can't be offered the same side.
pub fn issue_route(
  edit state: State,
  edit tx: Tx,
  start: MapId,
  minutes: Minutes,
  bag: BagSize,
) -> (Text, Route) {
  claim if succeeds {
    state.routes.row(result.0) is some(saved) and identical(saved, result.1)
  }

  claim if succeeds {
    result.1.walker == tx.user_id and result.1.walk.outing.minutes == minutes
  }

  claim if succeeds { result.1.walk.is_round_trip_from(start) }
  claim if succeeds {
    state.terms is some(offer) and fits(result.1.walk, minutes, bag, offer)
  }

  claim if succeeds {
    every id: Text, block: Text, hand: Hand {
      not (result.1.holds(block, hand) and (old state).is_held_by(id, block, hand))
    }
  }

  // The walker sets out with enough flyers for the route, and isn't handed any more.
  claim if succeeds {
    (old state).walkers.row(tx.user_id) is some(was)
      and state.walkers.row(tx.user_id) is some(now)
      and was.is_hired
      and now.flyers.carried == max(was.flyers.carried, result.1.walk.flyers())
  }

  claim before planner.plan(_, avoided, _) {
    every side: (Text, Hand) {
      avoided.has(side) == is_off_limits(old state, side.0, side.1)
    }
  }

  var walker = access.hired_walker(state, tx.user_id)
  if not state.corners.has(start) {
    fail error.with_field(error.bad_request("isn't a corner", code: "no_such_corner"), "corner")
  }

  check_is_free(state, tx.user_id, tx.now)
  terms = state.terms else fail error.conflict("the owner hasn't set the pay yet", code: "no_terms")
  flyers = BagSize.of(min(bag, walker.flyers.carried + state.stock.on_hand))
    else fail error.conflict("there are no flyers in stock", code: "out_of_flyers")

  outing = Outing { start, minutes, bag: flyers, pace: terms.pace() }
  walk = planner.plan(state.blocks.all().to_list(), sides_to_avoid(state), outing)
    else fail error.conflict("no free mailbox is in reach in that time", code: "no_work")

  stock.top_up(edit state.stock, edit walker.flyers, walk.flyers())
  state.walkers.put(tx.user_id, walker)

  id = tx.new_id()
  route = Route {
    walker: tx.user_id,
    walk,
    cents_per_flyer: terms.cents_per_flyer,
    issued_at: tx.now,
    mailing: state.mailing.number,
  }

  state.routes.insert(id, route)
  (id, route)
}

// This goes by the steps and the owner's terms, and not by the outing that the walk carries.
spec fn fits(walk: Loop, minutes: Int, bag: Int, terms: Terms) -> Bool {
  metres = walk.steps.sum(step => step.metres)
  flyers = walk.steps.sum(step => step.flyers())
  flyers <= bag
    and metres * terms.seconds_per_km + flyers * terms.seconds_per_mailbox * 1_000
      <= minutes * 60_000
}

fn check_is_free(state: State, walker_id: Str, now: Moment) {
  if state.routes.count_by(it => it.open_for, walker_id) > 0 {
    fail error.conflict("finish or end your open route first", code: "route_open")
  }

  latest = state.routes.all_with_key(it => it.walker, walker_id).reversed().limit(max_routes_a_day)
  if latest.map(row => row.value().issued_at).count(time => time > now - 24h) == max_routes_a_day {
    fail error.new(429, "that's too many routes for one day", code: "too_many_routes")
  }
}

spec fn is_off_limits(state: State, block: Text, hand: Hand) -> Bool {
  state.blocks.row(block) is not none
    and (not state.is_in_mailing(block) or any id: Text { state.is_held_by(id, block, hand) })
}

// A route may walk along these, but not serve them. This asks the index about each side of the map,
// since the open routes themselves can be far larger than a request's memory.
fn sides_to_avoid(state: State) -> Set<(Text, Hand)> {
  // A side is free again once it's reported, or its route is ended or expires.
  claim every side: (Text, Hand) { result.has(side) == is_off_limits(state, side.0, side.1) }

  var sides = Set<(Text, Hand)>()
  ids = state.blocks.all().keys()
  for done, id in ids {
    invariant every side: (Text, Hand) {
      sides.has(side) == (ids[..done].has(side.0) and is_off_limits(state, side.0, side.1))
    }

    is_outside = not state.is_in_mailing(id)
    if is_outside or state.is_held(id, :left) { sides.add((id, :left)) }
    if is_outside or state.is_held(id, :right) { sides.add((id, :right)) }
  }

  sides
}

// The sides that weren't reported are free for the next walker, and can be reported late until
// then. The flyers stay in the bag.
pub fn end_route(edit state: State, id: Str) -> Route {
  var route = error.found(state.routes.get(id))
  if route.status is not :open {
    fail error.conflict("the route isn't open", code: "route_closed")
  }

  route.status = :ended
  state.routes.put(id, route)
  route
}

// Runs when an open route's time is up.
pub fn expire_route(edit state: State, edit tx: Tx, id: Str) {
  var route = state.routes.get(id) else panic("a route that's due is there")
  if route.status is not :open { panic("only an open route is due") }
  if tx.now < route.expires_at() { panic("a route is due only once its time is up") }
  route.status = :expired
  state.routes.put(id, route)
}
