// The totals that tell the owner how far the delivery has got.
import json { Json }
import ./state { State }
import ./streets { Hand }

pub data MailboxTotals { total: Int = 0, delivered: Int = 0, locked: Int = 0, waiting: Int = 0 }

// A side is finished when no mailbox is waiting. One that has no mailboxes isn't counted.
pub data SideTotals { finished: Int = 0, held: Int = 0, free: Int = 0 }

pub data FlyerTotals {
  received: Int,
  on_hand: Int,
  issued: Int,
  delivered: Int,
  returned: Int,
  lost: Int,
  carried: Int,
}

pub data CentTotals { earned: Int, paid: Int, owed: Int }

pub data Progress is Json {
  mailboxes: MailboxTotals,
  sides: SideTotals,
  flyers: FlyerTotals,
  cents: CentTotals,
}

pub fn summarize(state: State) -> Progress {
  var mailboxes = MailboxTotals {}, sides = SideTotals {}
  for row in state.blocks.all() {
    block = row.value()
    for hand in Hand.all {
      side = block.side(hand)
      if side.mailboxes.is_empty() { continue }
      waiting = side.count(:waiting)
      mailboxes.total += side.mailboxes.size
      mailboxes.delivered += side.count(:delivered)
      mailboxes.locked += side.count(:locked)
      mailboxes.waiting += waiting
      if waiting == 0 {
        sides.finished += 1
      } else if state.is_held(row.key(), hand) {
        sides.held += 1
      } else {
        sides.free += 1
      }
    }
  }

  walkers = state.walkers.all().values()
  flyers = FlyerTotals {
    received: state.stock.received,
    on_hand: state.stock.on_hand,
    issued: walkers.sum(walker => walker.flyers.issued),
    delivered: walkers.sum(walker => walker.flyers.delivered),
    returned: walkers.sum(walker => walker.flyers.returned),
    lost: walkers.sum(walker => walker.flyers.lost),
    carried: walkers.sum(walker => walker.flyers.carried),
  }

  cents = CentTotals {
    earned: walkers.sum(walker => walker.wages.earned),
    paid: walkers.sum(walker => walker.wages.paid),
    owed: walkers.sum(walker => walker.wages.owed()),
  }

  Progress { mailboxes, sides, flyers, cents }
}
