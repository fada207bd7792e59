// Proves that what a walker is told doesn't depend on another's route or account. Nothing calls
// this code. `GET /routes` has a claim of its own, since a proof can't tell which rows are on a
// page.
import error
import json
import ./access { Viewer }
import ./api/board
import ./api/map { BlockFilter }
import ./api/paging { Paging }
import ./api/walkers
import ./api/walks
import ./routes { Route }
import ./state { State, Walker }

// Each other read that a walker may make. Add a case for a new one.
pub type Get =
  | route(id: Text)
  | account(id: Text)
  | terms
  | corners(Paging)
  | blocks(Paging, BlockFilter)
  | block(id: Text)

type Outcome = replied(Text) | refused(error.Error)

fn reply_to(state: State, viewer: Viewer, get: Get) -> Text {
  match get {
    :route(id) => json.encode(walks.route_for(state, viewer, id))
    :account(id) => json.encode(walkers.account_for(state, viewer, id))
    :terms => json.encode(board.terms_for(state, viewer))
    :corners(page) => json.encode(map.corners_for(state, viewer, page))
    :blocks(page, filter) => json.encode(map.blocks_for(state, viewer, page, filter))
    :block(id) => json.encode(map.block_for(state, viewer, id))
  }
}

fn outcome_of(state: State, viewer: Viewer, get: Get) -> Outcome {
  :replied(reply_to(state, viewer, get) catch refusal { return :refused(refusal) })
}

// Adding or changing someone else's route makes no difference, even to a refusal. This doesn't call
// `may_see`, or a mistake there would change the rule along with the code.
pub fn route_is_hidden(
  edit state: State,
  viewer: Viewer,
  get: Get,
  id: Str,
  other: Route,
) -> ProofOnly<Bool> fails nothing {
  claim result

  is_own = other.walker == viewer.id or state.routes.get(id)?.walker == viewer.id
  if viewer.is_owner or is_own { return proof_only(true) }

  before = outcome_of(state, viewer, get)
  state.routes.put(id, other)
  after = outcome_of(state, viewer, get)
  proof_only(identical(before, after))
}

// Nor does adding or changing someone else's account.
pub fn account_is_hidden(
  edit state: State,
  viewer: Viewer,
  get: Get,
  id: Str,
  other: Walker,
) -> ProofOnly<Bool> fails nothing {
  claim result

  if viewer.is_owner or id == viewer.id { return proof_only(true) }

  before = outcome_of(state, viewer, get)
  state.walkers.put(id, other)
  after = outcome_of(state, viewer, get)
  proof_only(identical(before, after))
}
