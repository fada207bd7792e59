// How a change's reports have to agree with the mailboxes that it marks. `State.rules` asks these
// of every change. They check reports.stet, so don't have that do its work by them.
import /src/routes { Report, Route }
import /src/state { State }
import /src/streets { Block, Hand, MailboxNumber, Side }
import ./changes { all_new_reports }

// Whether the report says one thing of each mailbox that the step was given, and names no other.
pub fn accounts_for_step(route: Route, index: Size, report: Report) -> Bool {
  drop = route.walk.steps.get(index)?.drop else return false
  accounts_for(report, drop.mailboxes)
}

pub fn accounts_for(report: Report, mailboxes: [MailboxNumber]) -> Bool {
  report.delivered.size + report.locked.size + report.missed.size == mailboxes.size
    and mailboxes.all(
      number => report.delivered.has(number)
        or report.locked.has(number)
        or report.missed.has(number)
    )
    and report.delivered.all(number => mailboxes.has(number))
    and report.locked.all(number => mailboxes.has(number))
    and report.missed.all(number => mailboxes.has(number))
}

// Whether the step's side is still the route's to report, and still has the same mailboxes. Only
// the current mailing has open routes, so their holds are nothing to a closed one.
pub fn may_report(state: State, route: Route, index: Size) -> Bool {
  step = route.walk.steps.get(index) else return false
  drop = step.drop else return false
  block = state.block_in(route.mailing, step.block) else return false
  is_taken = route.mailing == state.mailing.number and state.is_held(step.block, drop.side)
  step.is_numbered_as(block) and (route.status is :open or not is_taken)
}

// Whether each report that was added is on the last route of its mailing to be given that side.
pub fn reports_are_on_latest_routes(before: State, after: State) -> Bool {
  after.routes.all_changes(before.routes, (id, was, now) => {
    (route, reported) = (was else return true, now else return true)
    reported.all_reports_since(route, (index, _) => {
      step = route.walk.steps.get(index) else return false
      drop = step.drop else return false
      not before.is_served_after(id, route.mailing, step.block, drop.side)
    })
  })
}

// Whether the step's side has changed just as the report says.
pub fn is_on_map(before: State, after: State, route: Route, index: Size, report: Report) -> Bool {
  step = route.walk.steps.get(index) else return false
  drop = step.drop else return false
  was = before.block_in(route.mailing, step.block) else return false
  now = after.block_in(route.mailing, step.block) else return false
  is_marked_by(report, was.side(drop.side), now.side(drop.side))
}

pub fn is_marked_by(report: Report, was: Side, now: Side) -> Bool {
  now.mailboxes.size == was.mailboxes.size
    and report.delivered.all(
      number => was.is_waiting(number) and now.mailboxes.get(number - 1) == :delivered
    )
    and report.locked.all(
      number => was.is_waiting(number) and now.mailboxes.get(number - 1) == :locked
    )
    and every i in 0..was.mailboxes.size {
      now.mailboxes[i] == was.mailboxes[i]
        or report.delivered.has(i + 1)
        or report.locked.has(i + 1)
    }
}

// Whether each side of the map that has a newly delivered or locked mailbox was reported in this
// change, for the current mailing.
pub fn marks_are_reported(before: State, after: State) -> Bool {
  after.blocks.all_changes(before.blocks, (id, was, now) => {
    block = now else return true
    mailing = after.mailing.number
    (block.left.has_only_marks_of(was?.left else Side {})
        or is_reported(before, after, mailing, id, :left))
      and (block.right.has_only_marks_of(was?.right else Side {})
        or is_reported(before, after, mailing, id, :right))
  })
}

// Whether a closed mailing's block is as it was, but for sides that were reported for that mailing.
pub fn differs_only_by_reports(
  before: State,
  after: State,
  key: (Int, Text),
  was: Block,
  now: Block,
) -> Bool {
  (mailing, id) = key
  now.survey() == was.survey()
    and (now.left == was.left or is_reported(before, after, mailing, id, :left))
    and (now.right == was.right or is_reported(before, after, mailing, id, :right))
}

fn is_reported(before: State, after: State, mailing: Int, block: Str, hand: Hand) -> Bool {
  not all_new_reports(before, after, (route, index, _) => {
    step = route.walk.steps.get(index) else return true
    route.mailing != mailing or step.block != block or step.drop?.side != hand
  })
}
