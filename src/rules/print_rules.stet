// Once a mailing starts with a new flyer, the old print never goes out again.
import server/saved_state { Tx }
import /src/state { State }
import ./changes { all_new_reports, starts_mailing }

pub fn enforce(before: State, after: State, edit tx: Tx) {
  State { walkers, stock, mailing, .. } = after
  starts_new_flyer = starts_mailing(before, after) and mailing.new_flyer

  scrapped = stock.scrapped - before.stock.scrapped
  changes_print_rightly = if starts_new_flyer {
    mailing.flyer_since == mailing.number
      and scrapped == before.stock.on_hand
      and walkers.all().values().all(walker => walker.flyers.carried == 0)
      and stock.on_hand == 0
  } else {
    mailing.flyer_since == before.mailing.flyer_since and scrapped == 0
  }

  kept_print = tx.keeps_rule(
    "a new flyer scraps all of the old one, and nothing else does",
    changes_print_rightly,
  )
  proved require kept_print

  writes_off = not starts_new_flyer
    or walkers.all().values().all(walker => walker.old_losses == walker.flyers.lost)
  kept_write_off = tx.keeps_rule("a new flyer makes every loss an old one", writes_off)
  proved require kept_write_off

  stays_lost = walkers.all_changes(before.walkers, (_, was, now) => {
    (a, b) = (was else return true, now else return false)
    if starts_new_flyer { return true }
    count = (a.old_losses else b.old_losses) else return b.flyers.lost == a.flyers.lost
    b.old_losses == count and b.flyers.lost >= min(a.flyers.lost, count)
  })

  kept_old_losses = tx.keeps_rule("lost flyers of an old print stay lost", stays_lost)
  proved require kept_old_losses

  same_print = all_new_reports(before, after, (route, _, _) => route.mailing >= mailing.flyer_since)
  kept_old_flyer = tx.keeps_rule("a route with an old flyer takes no report", same_print)
  proved require kept_old_flyer
}
