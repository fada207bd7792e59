// Closing one mailing, and starting the next.
import error
import json { Json }
import ./mailings { ClosedMailing, Mailing }
import ./routes { Status }
import ./state { State }
import ./stock
import ./streets { Block, Name }

pub type BlockIds = List<Text> where 1 <= it.size <= 5_000, "must have 1 to 5,000 ids"

// What the owner asks of the next mailing. With no `blocks`, it has the whole map.
pub data NextMailing is Json { name: Name, blocks: BlockIds? = none, new_flyer: Bool = false }

pub fn start(edit state: State, next: NextMailing, now: Moment) {
  ids: List<Text> = if next.blocks is some(listed) { listed } else { [] }
  if not ids.all(id => state.blocks.has(id)) {
    fail error.with_field(
      error.bad_request("has an id that isn't a block", code: "no_such_block"),
      "blocks",
    )
  }

  if state.routes.count_by(it => it.status, Status.open.name) > 0 {
    fail error.conflict("a route is still open", code: "route_open")
  }

  if next.new_flyer { stock.scrap(edit state) }

  Mailing { number, name, new_flyer, flyer_since } = copy state.mailing
  mailboxes = clear_map(edit state)
  state.closed_mailings.insert(number, ClosedMailing { name, new_flyer, closed_at: now, mailboxes })
  state.mailing = Mailing {
    number: number + 1,
    name: next.name,
    new_flyer: next.new_flyer,
    flyer_since: if next.new_flyer { number + 1 } else { flyer_since },
  }

  state.listed.clear()
  for id in ids { state.listed.put(id, ()) }
}

// Moves the visits from the map to the closing mailing, which also keeps the blocks that its late
// reports will be judged by. Returns how many mailboxes it has.
fn clear_map(edit state: State) -> Int {
  unreported = unreported_blocks(state)
  var mailboxes = 0
  for id in state.blocks.all().keys() {
    block = state.blocks.get(id) else panic("no block is removed here")
    if state.is_in_mailing(id) { mailboxes += block.mailboxes() }
    is_visited = block.is_visited()
    if is_visited { state.blocks.put(id, Block(block.survey())) }
    if is_visited or unreported.has(id) {
      state.closed_blocks.insert((state.mailing.number, id), block)
    }
  }

  mailboxes
}

// The blocks with a side that a route of the current mailing was given, and hasn't reported.
fn unreported_blocks(state: State) -> Set<Text> {
  var ids = Set<Text>()
  for row in state.routes.all_with_key(it => it.mailing, state.mailing.number) {
    route = row.value()
    for index, step in route.walk.steps {
      if step.drop is not none and not route.reports.has(index) { ids.add(step.block) }
    }
  }

  ids
}
