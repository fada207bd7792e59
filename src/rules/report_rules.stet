// What a saved report may say, and of which side. These check reports.stet, so don't have that do
// its work by them.
import server/saved_state { Tx }
import /src/routes { Report, Route }
import /src/state { State }
import /src/streets { MailboxNumber }
import ./changes { all_new_reports, all_route_edits }

pub fn enforce(before: State, after: State, edit tx: Tx) {
  same_reports = all_route_edits(before, after, (was, now) => now.keeps_reports_of(was))
  kept_reports = tx.keeps_rule("a report stays as it was made", same_reports)
  proved require kept_reports

  names_given = all_new_reports(before, after, accounts_for_step)
  kept_given =
    tx.keeps_rule("a report lists just the mailboxes that its step was given", names_given)
  proved require kept_given

  still_theirs =
    all_new_reports(before, after, (route, index, _) => may_report(before, route, index))
  kept_theirs = tx.keeps_rule("a side is reported only while it's still the route's", still_theirs)
  proved require kept_theirs

  counts_reports = all_route_edits(before, after, (was, now) => {
    now.delivered - was.delivered == now.reported_flyers() - was.reported_flyers()
  })

  kept_count = tx.keeps_rule("a route's deliveries are those of its reports", counts_reports)
  proved require kept_count
}

// Whether the report says one thing of each mailbox that the step was given, and names no other.
fn accounts_for_step(route: Route, index: Size, report: Report) -> Bool {
  drop = route.walk.steps.get(index)?.drop else return false
  accounts_for(report, drop.mailboxes)
}

pub fn accounts_for(report: Report, mailboxes: [MailboxNumber]) -> Bool {
  report.delivered.size + report.locked.size + report.missed.size == mailboxes.size
    and mailboxes.all(
      number => report.delivered.has(number)
        or report.locked.has(number)
        or report.missed.has(number)
    )
    and report.delivered.all(number => mailboxes.has(number))
    and report.locked.all(number => mailboxes.has(number))
    and report.missed.all(number => mailboxes.has(number))
}

// Whether the step's side is still the route's to report, and still has the same mailboxes. Only
// the current mailing has open routes, so their holds are nothing to a closed one.
fn may_report(state: State, route: Route, index: Size) -> Bool {
  step = route.walk.steps.get(index) else return false
  drop = step.drop else return false
  block = state.block_in(route.mailing, step.block) else return false
  is_taken = route.mailing == state.mailing.number and state.is_held(step.block, drop.side)
  step.is_numbered_as(block) and (route.status is :open or not is_taken)
}
