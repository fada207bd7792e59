// A walker is paid for what their routes delivered, at the rates that were agreed.
import server/saved_state { Tx }
import /src/state { State }

pub fn enforce(before: State, after: State, edit tx: Tx) {
  State { walkers, routes, .. } = after

  keeps_deal = routes.all_changes(before.routes, (_, was, now) => match (was, now) {
    (some(a), some(b)) => a.walker == b.walker and a.cents_per_flyer == b.cents_per_flyer
    (none, some(added)) => added.cents_per_flyer == before.terms?.cents_per_flyer
    (_, none) => false
  })

  kept_deal = tx.keeps_rule("a route keeps its walker and the rate that was on offer", keeps_deal)
  proved require kept_deal

  deliveries_add_up = routes.totals_match(
    before.routes,
    key: route => route.walker,
    amount: route => route.delivered,
    totals: walkers,
    totals_before: before.walkers,
    total: walker => walker.flyers.delivered,
  )
  kept_deliveries_add_up =
    tx.keeps_rule("a walker's deliveries are those of their routes", deliveries_add_up)
  proved require kept_deliveries_add_up

  pay_adds_up = routes.totals_match(
    before.routes,
    key: route => route.walker,
    amount: route => route.delivered * route.cents_per_flyer,
    totals: walkers,
    totals_before: before.walkers,
    total: walker => walker.wages.earned,
  )
  kept_pay_adds_up =
    tx.keeps_rule("a walker earns each route's rate for each flyer delivered", pay_adds_up)
  proved require kept_pay_adds_up
}
