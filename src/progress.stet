// The totals that tell the owner how far the delivery has got.
import json { Json }
import ./mailings { ClosedMailing, Mailing }
import ./state { State }
import ./streets { Hand }

pub data MailboxTotals { total: Int = 0, delivered: Int = 0, locked: Int = 0, waiting: Int = 0 }

// A side is finished when no mailbox is waiting. One that has no mailboxes isn't counted.
pub data SideTotals { finished: Int = 0, held: Int = 0, free: Int = 0 }

pub data FlyerTotals {
  received: Int,
  on_hand: Int,
  scrapped: Int,
  issued: Int,
  delivered: Int,
  returned: Int,
  lost: Int,
  carried: Int,
}

pub data CentTotals { earned: Int, paid: Int, owed: Int }

pub data Progress is Json {
  mailing: Int,
  mailboxes: MailboxTotals,
  sides: SideTotals,
  flyers: FlyerTotals,
  cents: CentTotals,
}

// These are of the current mailing.
fn coverage_totals(state: State) -> (MailboxTotals, SideTotals) {
  var mailboxes = MailboxTotals {}, sides = SideTotals {}
  for row in state.blocks.all() {
    if not state.is_in_mailing(row.key()) { continue }
    block = row.value()
    for hand in Hand.all {
      side = block.side(hand)
      if side.mailboxes.is_empty() { continue }
      waiting = side.count(:waiting)
      mailboxes.total += side.mailboxes.size
      mailboxes.delivered += side.count(:delivered)
      mailboxes.locked += side.count(:locked)
      mailboxes.waiting += waiting
      if waiting == 0 {
        sides.finished += 1
      } else if state.is_held(row.key(), hand) {
        sides.held += 1
      } else {
        sides.free += 1
      }
    }
  }

  (mailboxes, sides)
}

pub fn summarize(state: State) -> Progress {
  (mailboxes, sides) = coverage_totals(state)
  walkers = state.walkers.all().values()
  flyers = FlyerTotals {
    received: state.stock.received,
    on_hand: state.stock.on_hand,
    scrapped: state.stock.scrapped,
    issued: walkers.sum(walker => walker.flyers.issued),
    delivered: walkers.sum(walker => walker.flyers.delivered),
    returned: walkers.sum(walker => walker.flyers.returned),
    lost: walkers.sum(walker => walker.flyers.lost),
    carried: walkers.sum(walker => walker.flyers.carried),
  }

  cents = CentTotals {
    earned: walkers.sum(walker => walker.wages.earned),
    paid: walkers.sum(walker => walker.wages.paid),
    owed: walkers.sum(walker => walker.wages.owed()),
  }

  Progress { mailing: state.mailing.number, mailboxes, sides, flyers, cents }
}

pub data MailingProgress is Json {
  number: Int,
  name: Text,
  new_flyer: Bool,
  closed_at: Moment?,
  mailboxes: MailboxTotals,
  cents_earned: Int,
}

pub fn of_mailing(state: State, number: Int) -> MailingProgress? {
  if number == state.mailing.number { return of_current_mailing(state) }
  ClosedMailing { name, new_flyer, closed_at, mailboxes: total } =
    try state.closed_mailings.get(number)
  delivered = state.closed_blocks.sum_by(it => it.delivered, number)
  locked = state.closed_blocks.sum_by(it => it.locked, number)
  mailboxes = MailboxTotals { total, delivered, locked, waiting: total - delivered - locked }
  cents_earned = state.routes.sum_by(it => it.mailing, number)
  MailingProgress { number, name, new_flyer, closed_at, mailboxes, cents_earned }
}

pub fn of_current_mailing(state: State) -> MailingProgress {
  Mailing { number, name, new_flyer, .. } = state.mailing
  (mailboxes, _) = coverage_totals(state)
  cents_earned = state.routes.sum_by(it => it.mailing, number)
  MailingProgress { number, name, new_flyer, closed_at: none, mailboxes, cents_earned }
}
