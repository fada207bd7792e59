// What a walker tells the board about a side, and what follows from it.
import error
import json { Json }
import ./routes { Report, Route }
import ./state { State }
import ./streets { Hand, MailboxNumber }

// Every mailbox that the route has on this side got a flyer, apart from those that are listed.
pub data Visit is Json {
  block: Text,
  side: Hand,
  locked: List<MailboxNumber> = [],
  missed: List<MailboxNumber> = [],
}

// Updates the coverage, the walker's flyers and their pay together, and lets go of the side.
pub fn record(edit state: State, route_id: Str, visit: Visit) -> Route {
  var route = error.found(state.routes.get(route_id))
  (index, drop) = route.find_drop(visit.block, visit.side)
    else fail error.bad_request("that side isn't on this route", code: "not_on_route")
  if route.reports.has(index) {
    fail error.conflict("that side has been reported", code: "already_reported")
  }

  check_takes_report(state, route, visit)
  report = sort_mailboxes(drop.mailboxes, visit)
  flyers = report.delivered.size

  var block = state.blocks.get(visit.block) else fail rerouted()
  if not route.walk.steps[index].is_numbered_as(block) { fail rerouted() }
  block.side(visit.side).mark(report.delivered, :delivered)
  block.side(visit.side).mark(report.locked, :locked)
  state.blocks.put(visit.block, block)

  var walker = state.walkers.get(route.walker) else panic("a walker is never removed")
  walker.flyers.take_out(flyers, :delivered)
  walker.wages.earn(flyers * route.cents_per_flyer)
  state.walkers.put(route.walker, walker)

  route.add_report(index, report)
  state.routes.put(route_id, route)
  route
}

// Someone who did the work and reports it late is still paid, unless the side has been given to
// someone else.
fn check_takes_report(state: State, route: Route, visit: Visit) {
  match route.status {
    :open => {}
    :expired => if state.is_held(visit.block, visit.side) { fail rerouted() }
    :finished | :ended => fail error.conflict("the route isn't open", code: "route_closed")
  }
}

fn rerouted() -> error.Error {
  error.conflict("the route expired, and that side has moved on", code: "rerouted")
}

fn sort_mailboxes(mailboxes: [MailboxNumber], visit: Visit) -> Report {
  (given, locked, missed) = (Set.of(mailboxes), Set.of(visit.locked), Set.of(visit.missed))
  if not given.has_all(locked) or not given.has_all(missed) {
    fail error.bad_request("that mailbox isn't on this route", code: "not_on_route")
  }

  error.check(
    not locked.has_any(missed),
    "a mailbox is either locked or missed",
    code: "listed_twice",
  )
  Report {
    delivered: mailboxes.filter(number => not locked.has(number) and not missed.has(number)),
    locked: mailboxes.filter(number => locked.has(number)),
    missed: mailboxes.filter(number => missed.has(number)),
  }
}
