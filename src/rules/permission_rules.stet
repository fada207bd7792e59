// What only the owner may do, and what a walker may do only to their own account and routes.
import server/saved_state { Tx }
import /src/routes { Route }
import /src/state { State, owner_role }
import /src/streets { Side }
import ./changes { adds_no_report, all_new_reports, all_route_edits, is_unchanged, starts_mailing }

// None of these binds the owner, so a rule that's for everyone belongs in another module.
pub fn enforce(before: State, after: State, edit tx: Tx) {
  if tx.role >= owner_role { return }

  State { corners, blocks, walkers, routes, stock, terms, .. } = after

  // The owner runs the board.
  same_map = is_unchanged(before.corners, corners)
    and blocks.all_changes(before.blocks, (_, was, now) => was?.survey() == now?.survey())
  kept_map = tx.keeps_rule("only the owner changes the map", same_map)
  proved require kept_map

  stays_locked = blocks.all_changes(before.blocks, (_, was, now) => {
    block = was else return true
    block.left.stays_locked_in(now?.left else Side {})
      and block.right.stays_locked_in(now?.right else Side {})
  })

  kept_locked = tx.keeps_rule("only the owner retries a locked gate", stays_locked)
  proved require kept_locked

  same_team = walkers.all_changes(before.walkers, (_, was, now) => was?.is_hired == now?.is_hired)
  kept_team = tx.keeps_rule("only the owner hires and dismisses", same_team)
  proved require kept_team

  same_stock = stock.received == before.stock.received
    and walkers.total_change(before.walkers, walker => walker.flyers.returned) == 0
  kept_stock = tx.keeps_rule("only the owner adds to the stock", same_stock)
  proved require kept_stock

  same_pay =
    terms == before.terms and walkers.total_change(before.walkers, walker => walker.wages.paid) == 0
  kept_pay = tx.keeps_rule("only the owner sets terms and records payments", same_pay)
  proved require kept_pay

  kept_starter = tx.keeps_rule("only the owner starts a mailing", not starts_mailing(before, after))
  proved require kept_starter

  // A walker keeps to their own work.
  own_account = walkers.all_changes(before.walkers, (id, _, _) => id == tx.user_id)
  kept_own_account = tx.keeps_rule("a walker changes only their own account", own_account)
  proved require kept_own_account

  own_routes = routes.all_changes(before.routes, (_, was, now) => {
    (was else now)?.walker == tx.user_id or is_expiry(was, now, tx.now)
  })

  kept_own_routes = tx.keeps_rule("a walker changes only their own routes", own_routes)
  proved require kept_own_routes

  // Some reports need the owner's word.
  kept_latest = tx.keeps_rule(
    "only the owner reports a side that a later route was given",
    reports_are_on_latest_routes(before, after),
  )
  proved require kept_latest

  still_hired = all_new_reports(before, after, (route, _, _) => {
    before.walkers.get(route.walker)?.is_hired == true
  })

  kept_hired = tx.keeps_rule("only the owner reports for a dismissed walker", still_hired)
  proved require kept_hired

  // A new route takes flyers from the stock too, but adds no report.
  same_on_hand = stock.on_hand == before.stock.on_hand or adds_no_report(before, after)
  kept_on_hand = tx.keeps_rule("only the owner's report takes flyers from the stock", same_on_hand)
  proved require kept_on_hand

  // This doesn't call `Route.deadline`, or a slip there would change the rule too.
  in_time = all_route_edits(before, after, (was, now) => {
    tx.now < was.expires_at() + 48h or now.delivered == was.delivered and was.keeps_reports_of(now)
  })

  kept_deadline = tx.keeps_rule("only the owner reports from a route's deadline on", in_time)
  proved require kept_deadline
}

// The server does this by itself, for no user.
fn is_expiry(was: Route?, now: Route?, time: Moment) -> Bool {
  was is some(route) and time >= route.expires_at() and now == Route { ..route, status: :expired }
}

// Whether each report that was added is on the last route of its mailing to be given that side.
fn reports_are_on_latest_routes(before: State, after: State) -> Bool {
  after.routes.all_changes(before.routes, (id, was, now) => {
    (route, reported) = (was else return true, now else return true)
    reported.all_reports_since(route, (index, _) => {
      step = route.walk.steps.get(index) else return false
      drop = step.drop else return false
      not before.is_served_after(id, route.mailing, step.block, drop.side)
    })
  })
}
