// The map shows what was reported, mailbox by mailbox. These check reports.stet, so don't have that
// do its work by them.
import server/saved_state { Tx }
import /src/routes { Report, Route }
import /src/state { State }
import /src/streets { Block, Hand, Side }
import ./changes { all_new_reports, starts_mailing }

pub fn enforce(before: State, after: State, edit tx: Tx) {
  State { blocks, closed_blocks, walkers, .. } = after

  // When a mailing starts, the marks on the map stay with the one that closes.
  is_start = starts_mailing(before, after)
  stays_delivered = blocks.all_changes(before.blocks, (id, was, now) => {
    block = was else return true
    if is_start {
      return closed_blocks.get((before.mailing.number, id)) == block
    }

    block.left.is_kept_by(now?.left else Side {})
      and block.right.is_kept_by(now?.right else Side {})
  })

  kept_delivered = tx.keeps_rule("a mailbox that has had its flyer stays that way", stays_delivered)
  proved require kept_delivered

  flyers_land = blocks.total_change(before.blocks, block => block.count(:delivered))
      + closed_blocks.total_change(before.closed_blocks, block => block.count(:delivered))
    == walkers.total_change(before.walkers, walker => walker.flyers.delivered)
  kept_flyers_land = tx.keeps_rule("each delivered flyer is in one mailbox", flyers_land)
  proved require kept_flyers_land

  reports_land = all_new_reports(before, after, (route, index, report) => {
    is_on_map(before, after, route, index, report)
  })

  kept_reports_land = tx.keeps_rule("a reported side is marked as its report says", reports_land)
  proved require kept_reports_land

  kept_marks = tx.keeps_rule("only a report marks a mailbox", marks_are_reported(before, after))
  proved require kept_marks
}

// Whether the step's side has changed just as the report says.
fn is_on_map(before: State, after: State, route: Route, index: Size, report: Report) -> Bool {
  step = route.walk.steps.get(index) else return false
  drop = step.drop else return false
  was = before.block_in(route.mailing, step.block) else return false
  now = after.block_in(route.mailing, step.block) else return false
  is_marked_by(report, was.side(drop.side), now.side(drop.side))
}

pub fn is_marked_by(report: Report, was: Side, now: Side) -> Bool {
  now.mailboxes.size == was.mailboxes.size
    and report.delivered.all(
      number => was.is_waiting(number) and now.mailboxes.get(number - 1) == :delivered
    )
    and report.locked.all(
      number => was.is_waiting(number) and now.mailboxes.get(number - 1) == :locked
    )
    and every i in 0..was.mailboxes.size {
      now.mailboxes[i] == was.mailboxes[i]
        or report.delivered.has(i + 1)
        or report.locked.has(i + 1)
    }
}

// Whether each side of the map that has a newly delivered or locked mailbox was reported in this
// change, for the current mailing.
fn marks_are_reported(before: State, after: State) -> Bool {
  after.blocks.all_changes(before.blocks, (id, was, now) => {
    block = now else return true
    mailing = after.mailing.number
    (block.left.has_only_marks_of(was?.left else Side {})
        or is_reported(before, after, mailing, id, :left))
      and (block.right.has_only_marks_of(was?.right else Side {})
        or is_reported(before, after, mailing, id, :right))
  })
}

// Whether a closed mailing's block is as it was, but for sides that were reported for that mailing.
pub fn differs_only_by_reports(
  before: State,
  after: State,
  key: (Int, Text),
  was: Block,
  now: Block,
) -> Bool {
  (mailing, id) = key
  now.survey() == was.survey()
    and (now.left == was.left or is_reported(before, after, mailing, id, :left))
    and (now.right == was.right or is_reported(before, after, mailing, id, :right))
}

fn is_reported(before: State, after: State, mailing: Int, block: Str, hand: Hand) -> Bool {
  not all_new_reports(before, after, (route, index, _) => {
    step = route.walk.steps.get(index) else return true
    route.mailing != mailing or step.block != block or step.drop?.side != hand
  })
}
