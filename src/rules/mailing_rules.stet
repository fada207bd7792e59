// One mailing follows another, and a closed one is history.
import server/saved_state { Tx }
import /src/routes { Status }
import /src/state { State }
import ./changes { is_unchanged, starts_mailing }
import ./mailbox_rules

pub fn enforce(before: State, after: State, edit tx: Tx) {
  State { routes, mailing, listed, closed_mailings, closed_blocks, .. } = after
  is_start = starts_mailing(before, after)
  closing = before.mailing.number

  in_turn = if is_start {
    mailing.number > closing and mailing.number - 1 == closing and closed_mailings.has(closing)
  } else {
    mailing == before.mailing and is_unchanged(before.listed, listed)
  }

  kept_turn = tx.keeps_rule("a mailing stays as it is until the next one starts", in_turn)
  proved require kept_turn

  same_history = closed_mailings.all_changes(before.closed_mailings, (number, was, _) => {
    was is none and is_start and number == closing
  })
    and closed_blocks.all_changes(before.closed_blocks, (key, was, now) => {
      block = was else return is_start and key.0 == closing and now == before.blocks.get(key.1)
      mailbox_rules.differs_only_by_reports(before, after, key, block, now else return false)
    })

  kept_history = tx.keeps_rule("only a late report changes a closed mailing", same_history)
  proved require kept_history

  starts_idle = not is_start or routes.count_by(it => it.status, Status.open.name) == 0
  kept_idle = tx.keeps_rule("no mailing starts while a route is open", starts_idle)
  proved require kept_idle
}
