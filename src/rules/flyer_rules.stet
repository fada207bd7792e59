// Every flyer is accounted for, as it moves between the stock and the walkers' bags.
import server/saved_state { Tx }
import /src/state { State }
import ./changes { adds_no_report }

pub fn enforce(before: State, after: State, edit tx: Tx) {
  State { walkers, stock, .. } = after

  handed_out =
    walkers.total_change(before.walkers, walker => walker.flyers.issued - walker.flyers.returned)
  scrapped = stock.scrapped - before.stock.scrapped
  stock_adds_up = i128(stock.received) - i128(before.stock.received)
    == i128(stock.on_hand) - i128(before.stock.on_hand) + scrapped + handed_out
  kept_stock_adds_up =
    tx.keeps_rule("every flyer is in stock, scrapped or in a walker's ledger", stock_adds_up)
  proved require kept_stock_adds_up

  only_refills = walkers.all_changes(before.walkers, (_, was, now) => {
    (a, b) = (was else return true, now else return true)
    found = a.flyers.lost - b.flyers.lost
    found <= 0 or b.flyers.carried == a.flyers.carried + found and b.wages == a.wages
  })

  kept_finds = tx.keeps_rule("a find goes into the bag, and earns nothing", only_refills)
  proved require kept_finds

  only_shortfall = walkers.all_changes(before.walkers, (_, was, now) => {
    now?.flyers.issued == was?.flyers.issued or now?.flyers.carried == 0
  }) or adds_no_report(before, after)

  kept_shortfall = tx.keeps_rule("a report issues just what the bag is short of", only_shortfall)
  proved require kept_shortfall
}
