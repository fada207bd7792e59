// The owner's changes to the map.
import error
import ./state { State }
import ./streets { Block, MapId, Survey }

// Adds a block, or corrects the one that has this id.
pub fn put_block(edit state: State, id: MapId, survey: Survey) -> Block {
  for (field, corner) in [("from", survey.from), ("to", survey.to)] {
    if not state.corners.has(corner) {
      fail error.with_field(error.bad_request("isn't a corner", code: "no_such_corner"), field)
    }
  }

  check_is_no_new_ring(state, id, survey)
  check_is_idle(state, id)
  block = match state.blocks.get(id) {
    some(known) => known.corrected(survey) else fail already_visited()
    none => Block(survey)
  }

  state.blocks.put(id, block)
  block
}

pub fn remove_block(edit state: State, id: Str) {
  block = error.found(state.blocks.get(id))
  check_is_idle(state, id)
  if block.count(:delivered) > 0 { fail already_visited() }
  state.blocks.remove(id)
}

// Puts the mailboxes that were behind locked gates back on the board.
pub fn retry_gates(edit state: State, id: Str) -> Block {
  var block = error.found(state.blocks.get(id))
  block.left.unlock()
  block.right.unlock()
  state.blocks.put(id, block)
  block
}

pub fn remove_corner(edit state: State, id: Str) {
  if not state.corners.has(id) { fail error.not_found() }
  if state.blocks.count_by(it => it.corner, id) > 0 {
    fail error.conflict("a block ends at this corner", code: "in_use")
  }

  state.corners.remove(id)
}

// A block with the same corner at both ends has no clear left and right. One that's already saved
// may stay as it is.
fn check_is_no_new_ring(state: State, id: Str, survey: Survey) {
  if survey.from != survey.to { return }
  if state.blocks.get(id) is some(known) and known.from == survey.from and known.to == survey.to {
    return
  }

  fail error.with_field(error.bad_request("must be a second corner", code: "same_corner"), "to")
}

// An open route's length and mailboxes have to stay true.
fn check_is_idle(state: State, block_id: Str) {
  if state.routes.count_by(it => it.crosses, block_id) > 0 {
    fail error.conflict("an open route goes along this block", code: "in_use")
  }
}

fn already_visited() -> error.Error {
  error.conflict("that would lose track of mailboxes that were visited", code: "already_visited")
}
