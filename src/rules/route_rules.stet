// How a route starts, and what may become of it.
import server/saved_state { Tx }
import /src/loops { Loop, Step }
import /src/pay { Terms }
import /src/routes { Route }
import /src/state { State }
import /src/streets { Block, Hand }
import ./changes { all_route_edits }

pub fn enforce(before: State, after: State, edit tx: Tx) {
  State { blocks, routes, .. } = after

  starts_open = routes.all_changes(before.routes, (_, was, now) => {
    was is not none or now is some(route) and is_fresh(route, before.terms, tx.now)
  })

  kept_starts_open =
    tx.keeps_rule("a route starts now, open and unreported, at the owner's pace", starts_open)
  proved require kept_starts_open

  // These three rest on the planner, so they are only guarded.
  stays_inside = routes.all_new_values(
    before.routes,
    route => route.walk,
    walk => {
      walk.steps.all(step => step.drop is none or after.is_in_mailing(step.block))
    },
  )

  tx.guard_rule("a new route serves only the mailing's blocks", stays_inside)

  follows_map = routes.all_new_values(
    before.routes,
    route => route.walk,
    walk => {
      walk.steps.all(step => blocks.get(step.block) is some(block) and is_true_to(step, block))
    },
  )
  tx.guard_rule("a new route follows real blocks to waiting mailboxes", follows_map)

  no_repeats = routes.all_new_values(before.routes, route => route.walk, has_no_repeats)
  tx.guard_rule("a new route has each side and mailbox only once", no_repeats)

  // From then on it's a record of what happened, so it's only ever added to.
  same_walk = all_route_edits(before, after, (was, now) => {
    now.walk == was.walk and now.issued_at == was.issued_at
  })

  kept_walk = tx.keeps_rule("a route keeps its walk and its time of issue", same_walk)
  proved require kept_walk

  same_mailing = routes.all_changes(before.routes, (_, was, now) => {
    now?.mailing == (was?.mailing else after.mailing.number)
  })

  kept_mailing = tx.keeps_rule("a route stays in the mailing that it was issued in", same_mailing)
  proved require kept_mailing

  stays_closed =
    all_route_edits(before, after, (was, now) => was.status is :open or now.status == was.status)
  kept_closed = tx.keeps_rule("a closed route stays as it was closed", stays_closed)
  proved require kept_closed

  closes_rightly = all_route_edits(before, after, (was, now) => {
    was.status is not :open or has_earned_status(now, tx.now)
  })

  kept_closing = tx.keeps_rule("a route doesn't finish or expire early", closes_rightly)
  proved require kept_closing
}

fn is_fresh(route: Route, terms: Terms?, time: Moment) -> Bool {
  route.status is :open
    and route.reports.is_empty()
    and route.delivered == 0
    and route.issued_at == time
    and route.walk.outing.pace == terms?.pace()
}

fn is_true_to(step: Step, block: Block) -> Bool {
  ends = (step.from, step.to)
  if ends != (block.from, block.to) and ends != (block.to, block.from) { return false }
  if step.metres != block.metres { return false }
  drop = step.drop else return true
  step.is_numbered_as(block)
    and drop.mailboxes.all(number => block.side(drop.side).is_waiting(number))
}

// A step that repeated a side or a mailbox could never be reported as delivered.
fn has_no_repeats(walk: Loop) -> Bool {
  var sides = Set<(Text, Hand)>()
  for step in walk.steps {
    drop = step.drop else continue
    if sides.has((step.block, drop.side)) { return false }
    if Set.of(drop.mailboxes).size != drop.mailboxes.size { return false }
    sides.add((step.block, drop.side))
  }

  true
}

fn has_earned_status(route: Route, time: Moment) -> Bool {
  match route.status {
    :open | :ended => true
    :expired => time >= route.expires_at()
    :finished => route.is_fully_reported()
  }
}
