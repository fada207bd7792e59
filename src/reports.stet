// What a walker tells the board about a side, and what follows from it.
import error { Sentence }
import json { Json }
import server/saved_state { Tx }
import ./access { Viewer }
import ./flyers { Ledger }
import ./loops { Drop }
import ./routes { Report, Route }
import ./rules/mailbox_rules
import ./rules/report_rules
import ./state { State }
import ./stock
import ./streets { Block, Hand, MailboxNumber, NotWaiting, Side }

// What a walker sends. Every mailbox that the route has on this side got a flyer, apart from those
// that are listed.
pub data ReportForm is Json {
  block: Text,
  side: Hand,
  locked: List<MailboxNumber> = [],
  missed: List<MailboxNumber> = [],
}

// Whether the report is what the walker said of these mailboxes.
spec fn says(report: Report, form: ReportForm, given: [MailboxNumber]) -> Bool {
  every number: MailboxNumber {
    report.locked.has(number) == form.locked.has(number)
      and report.missed.has(number) == form.missed.has(number)
      and report.delivered.has(number)
        == (given.has(number) and not form.locked.has(number) and not form.missed.has(number))
  }
}

// Updates the coverage of the route's mailing, the walker's flyers and their pay together, and lets
// go of the side.
pub fn record(edit state: State, tx: Tx, route_id: Str, form: ReportForm) -> Route {
  claim if succeeds {
    state.routes.row(route_id) is some(saved) and identical(saved, result)
  }

  claim if succeeds {
    result.find_drop(form.block, form.side) is some((index, drop))
      and result.reports.get(index) is some(report)
      and says(report, form, drop.mailboxes)
  }

  var route = error.found(state.routes.get(route_id))
  var walker = state.walkers.get(route.walker) else panic("a walker is never removed")
  writer = access.writer_for(tx)

  // The first of these steps to refuse the report gives the answer, so their order matters.
  (index, drop) = unreported_drop(route, form)                // not_on_route, already_reported
  access.check_in_time(writer, route, tx.now)                 // too_late
  check_flyer_is_current(state, route)                        // old_flyer
  check_side_is_theirs(state, writer, route_id, route, form)  // rerouted
  report = sort_mailboxes(drop.mailboxes, form)               // not_on_route, listed_twice
  block = marked_block(state, route, index, form, report)     // rerouted
  check_has_flyers(state, writer, walker.flyers, report)      // not_carried

  state.put_block_in(route.mailing, form.block, block)

  flyers = report.delivered.size
  stock.top_up(edit state.stock, edit walker.flyers, flyers)
  walker.flyers.take_out(flyers, :delivered)
  walker.wages.earn(flyers * route.cents_per_flyer)
  state.walkers.put(route.walker, walker)

  route.add_report(index, report)
  state.routes.put(route_id, route)
  route
}

// Returns the index of the step that serves the form's side, and its drop.
fn unreported_drop(route: Route, form: ReportForm) -> (Size, Drop) {
  (index, drop) = route.find_drop(form.block, form.side)
    else fail error.bad_request("that side isn't on this route", code: "not_on_route")
  if route.reports.has(index) {
    fail error.conflict("that side has been reported", code: "already_reported")
  }

  (index, drop)
}

// An old flyer's deliveries would come out of a bag of new ones.
fn check_flyer_is_current(state: State, route: Route) {
  if route.mailing < state.mailing.flyer_since {
    fail error.conflict("this route's flyer has been replaced", code: "old_flyer")
  }
}

// Not even the owner reports a side that another route of the same mailing holds. If a later route
// has had it and let it go, only she does.
fn check_side_is_theirs(
  state: State,
  writer: Viewer,
  route_id: Str,
  route: Route,
  form: ReportForm,
) {
  is_held_by_another = route.status is not :open
    and route.mailing == state.mailing.number
    and state.is_held(form.block, form.side)
  if is_held_by_another
      or not access.may_claim_side(state, writer, route_id, route.mailing, form.block, form.side) {
    fail rerouted()
  }
}

fn sort_mailboxes(mailboxes: [MailboxNumber], form: ReportForm) -> Report {
  claim if succeeds {
    report_rules.accounts_for(result, mailboxes) and says(result, form, mailboxes)
  }

  (given, locked, missed) = (Set.of(mailboxes), Set.of(form.locked), Set.of(form.missed))
  if not given.has_all(locked) or not given.has_all(missed) {
    fail error.bad_request("that mailbox isn't on this route", code: "not_on_route")
  }

  error.check(
    not locked.has_any(missed),
    "a mailbox is either locked or missed",
    code: "listed_twice",
  )
  var report = Report { delivered: [], locked: [], missed: [] }
  for done, number in mailboxes {
    invariant report.delivered.size + report.locked.size + report.missed.size == done
    invariant every other: MailboxNumber {
      report.locked.has(other) == (mailboxes[..done].has(other) and locked.has(other))
        and report.missed.has(other) == (mailboxes[..done].has(other) and missed.has(other))
        and report.delivered.has(other)
          == (mailboxes[..done].has(other) and not locked.has(other) and not missed.has(other))
    }

    if locked.has(number) {
      report.locked.push(number)
    } else if missed.has(number) {
      report.missed.push(number)
    } else {
      report.delivered.push(number)
    }
  }

  report
}

// Returns the block with the report's marks, and doesn't save it. The route's mailing has to have
// the block the same way around as when the route was planned, with those mailboxes still waiting.
fn marked_block(
  state: State,
  route: Route,
  index: Size,
  form: ReportForm,
  report: Report,
) -> Block {
  var block = state.block_in(route.mailing, form.block) else fail rerouted()
  if not route.walk.steps[index].is_numbered_as(block) { fail rerouted() }
  mark_side(edit block.side(form.side), report) catch NotWaiting { number } {
    fail rerouted("mailbox {number} isn't waiting any more")
  }

  block
}

fn mark_side(edit side: Side, report: Report) {
  claim side.mailboxes.size == (old side).mailboxes.size
  claim if succeeds { mailbox_rules.is_marked_by(report, old side, side) }
  claim if succeeds {
    (old side).is_kept_by(side) and (old side).stays_locked_in(side)
  }

  claim if succeeds {
    side.count(:delivered) == (old side).count(:delivered) + report.delivered.size
  }

  side.mark(report.delivered, :delivered)
  side.mark(report.locked, :locked)
}

// What the bag is short of has to come from the stock, which only the owner's report may draw on.
fn check_has_flyers(state: State, writer: Viewer, bag: Ledger, report: Report) {
  shortfall = report.delivered.size - bag.carried
  if shortfall > access.stock_for_reports(state, writer) { fail bag.not_carried() }
}

fn rerouted(reason: Sentence = "the route is closed, and that side has moved on") -> error.Error {
  error.conflict(reason, code: "rerouted")
}
