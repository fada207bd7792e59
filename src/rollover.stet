// Closing one mailing, and starting the next.
import error
import json { Json }
import ./mailings { ClosedMailing, Mailing }
import ./progress
import ./routes { Status }
import ./state { State }
import ./stock
import ./streets { Block, Name }

pub type BlockIds = List<Text> where 1 <= it.size <= 5_000, "must have 1 to 5,000 ids"

// What the owner asks of the next mailing. With no `blocks`, it has the whole map.
pub data NextMailing is Json { name: Name, blocks: BlockIds? = none, new_flyer: Bool = false }

pub fn start(edit state: State, next: NextMailing, now: Moment) {
  // The map carries on, with every mailbox waiting.
  claim if succeeds {
    every id: Text { is_cleared((old state).blocks.row(id), state.blocks.row(id)) }
  }

  claim if succeeds {
    every id: Text { state.is_in_mailing(id) == (next.blocks?.has(id) else true) }
  }

  // Nobody loses pay: a late report will find its block just as it would have before.
  claim if succeeds {
    every route_id: Text, id: Text {
      if may_yet_report(old state, route_id, id) and (old state).blocks.row(id) is some(block) {
        state.block_in((old state).mailing.number, id) == block
      }
    }
  }

  ids: List<Text> = if next.blocks is some(listed) { listed } else { [] }
  if not ids.all(id => state.blocks.has(id)) {
    fail error.with_field(
      error.bad_request("has an id that isn't a block", code: "no_such_block"),
      "blocks",
    )
  }

  if state.routes.count_by(it => it.status, Status.open.name) > 0 {
    fail error.conflict("a route is still open", code: "route_open")
  }

  if next.new_flyer { stock.scrap(edit state) }

  Mailing { number, name, new_flyer, flyer_since } = copy state.mailing
  mailboxes = progress.of_current_mailing(state).mailboxes.total
  clear_map(edit state)
  state.closed_mailings.insert(number, ClosedMailing { name, new_flyer, closed_at: now, mailboxes })
  state.mailing = Mailing {
    number: number + 1,
    name: next.name,
    new_flyer: next.new_flyer,
    flyer_since: if next.new_flyer { number + 1 } else { flyer_since },
  }

  set_list(edit state, ids)
}

spec fn is_cleared(was: Block?, now: Block?) -> Bool {
  block = now else return was is none
  was?.survey() == block.survey() and block.is_all_waiting()
}

spec fn may_yet_report(state: State, route_id: Text, block: Text) -> Bool {
  state.routes.row(route_id) is some(route)
    and route.mailing == state.mailing.number
    and route.has_unreported(block)
}

// Moves the visits from the map to the closing mailing, which also keeps the blocks that its late
// reports will be judged by.
fn clear_map(edit state: State) {
  claim every id: Text { is_cleared((old state).blocks.row(id), state.blocks.row(id)) }
  claim every route_id: Text, id: Text {
    if may_yet_report(old state, route_id, id) and (old state).blocks.row(id) is some(block) {
      state.closed_blocks.row((state.mailing.number, id)) == block
    }
  }

  unreported = unreported_blocks(state)
  number = state.mailing.number
  entries = state.blocks.all().to_list()
  for done, (id, block) in entries {
    invariant every i in done..entries.size {
      identical(state.blocks.row(entries[i].0), some(entries[i].1))
    }

    invariant every i in 0..done { is_cleared(entries[i].1, state.blocks.row(entries[i].0)) }
    invariant every other: Text {
      if (old state).blocks.row(other) is none { state.blocks.row(other) is none }
    }

    invariant every i in 0..done {
      if unreported.has(entries[i].0) {
        state.closed_blocks.row((number, entries[i].0)) == entries[i].1
      }
    }

    is_visited = block.is_visited()
    if is_visited { state.blocks.put(id, block.cleared()) }
    if is_visited or unreported.has(id) { state.closed_blocks.insert((number, id), block) }
  }
}

fn set_list(edit state: State, ids: [Text]) {
  claim every id: Text { state.is_in_mailing(id) == (ids.is_empty() or ids.has(id)) }

  state.listed.clear()
  for done, id in ids {
    invariant (state.listed.size() == 0) == (done == 0)

    state.listed.put(id, ())
  }
}

// The blocks with a side that a route of the current mailing was given, and hasn't reported.
fn unreported_blocks(state: State) -> Set<Text> {
  claim every route_id: Text, id: Text {
    if may_yet_report(state, route_id, id) { result.has(id) }
  }

  var ids = Set<Text>()
  for route_id in state.routes.all_with_key(it => it.mailing, state.mailing.number).keys() {
    route = state.routes.get(route_id) else panic("a route is never removed")
    ids.extend(route.unreported_blocks())
  }

  ids
}
