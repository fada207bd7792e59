// The endpoints for the map.
import error
import json { Json }
import server/http { Request, Response, SignedIn, Staff }
import server/verbs { Verbs }
import /src/access { Viewer }
import /src/mapping
import /src/state { State, database }
import /src/streets { Block, Corner, Mailbox, MailboxNumber, MapId, Name, Side, Survey }
import ./paging { Listing, Paging, listing }

pub fn add_routes(edit router: http.Router<Text>) {
  router.read("GET /corners", list_corners)
  router.write("PUT /corners/:id", put_corner)
  router.write("DELETE /corners/:id", remove_corner)
  router.read("GET /blocks", list_blocks)
  router.read("GET /blocks/:id", show_block)
  router.write("PUT /blocks/:id", put_block)
  router.write("DELETE /blocks/:id", remove_block)
  router.write("POST /blocks/:id/retry", retry_gates)
}

data CornerForm is Json { name: Name }
pub data CornerView is Json { id: Text, name: Text }

fn list_corners(caller: SignedIn<Text>, request: Request, paging: Paging) -> Listing<CornerView> {
  database.read(request, state => corners_for(state, access.viewer_for(caller), paging))
}

pub fn corners_for(state: State, viewer: Viewer, paging: Paging) -> Listing<CornerView> {
  access.check_on_team(state, viewer)
  listing(state.corners.all()
    .page(paging.from, paging.limit, (id, corner) => CornerView { id, name: corner.name }))
}

fn put_corner(owner: Staff<Text>, request: Request, id: Str, form: CornerForm) -> Response {
  corner_id = new_id(id)
  database.write(request, owner, (state, _) => {
    state.corners.put(corner_id, Corner { name: form.name })
    http.json_of(200, CornerView { id, name: form.name })
  })
}

fn remove_corner(owner: Staff<Text>, request: Request, id: Str) -> Response {
  database.write(request, owner, (state, _) => {
    mapping.remove_corner(edit state, id)
    http.empty(204)
  })
}

pub data SideView is Json {
  mailboxes: Int,
  delivered: Int,
  waiting: Int,
  locked: List<MailboxNumber>,
}

pub data BlockView is Json {
  id: Text,
  street: Text,
  from: Text,
  to: Text,
  metres: Int,
  in_mailing: Bool,
  left: SideView,
  right: SideView,
}

fn side_view(side: Side, in_mailing: Bool) -> SideView {
  SideView {
    mailboxes: side.mailboxes.size,
    delivered: side.count(:delivered),
    waiting: if in_mailing { side.count(:waiting) } else { 0 },
    locked: side.numbers(:locked),
  }
}

fn block_view(state: State, id: Str, block: Block) -> BlockView {
  Block { street, from, to, metres, left, right } = block
  in_mailing = state.is_in_mailing(id)
  BlockView {
    id,
    street,
    from,
    to,
    metres,
    in_mailing,
    left: side_view(left, in_mailing),
    right: side_view(right, in_mailing),
  }
}

pub data BlockFilter is http.Query { has: Mailbox? }

fn list_blocks(
  caller: SignedIn<Text>,
  request: Request,
  paging: Paging,
  filter: BlockFilter,
) -> Listing<BlockView> {
  database.read(request, state => blocks_for(state, access.viewer_for(caller), paging, filter))
}

pub fn blocks_for(
  state: State,
  viewer: Viewer,
  paging: Paging,
  filter: BlockFilter,
) -> Listing<BlockView> {
  access.check_on_team(state, viewer)
  listing(state.blocks.all().page(paging.from, paging.limit, (id, block) => {
    if filter.has is some(wanted) and (not state.is_in_mailing(id) or block.count(wanted) == 0) {
      return none
    }

    block_view(state, id, block)
  }))
}

fn show_block(caller: SignedIn<Text>, request: Request, id: Str) -> BlockView {
  database.read(request, state => block_for(state, access.viewer_for(caller), id))
}

pub fn block_for(state: State, viewer: Viewer, id: Str) -> BlockView {
  access.check_on_team(state, viewer)
  block_view(state, id, error.found(state.blocks.get(id)))
}

fn put_block(owner: Staff<Text>, request: Request, id: Str, survey: Survey) -> Response {
  block_id = new_id(id)
  database.write(request, owner, (state, _) => {
    block = mapping.put_block(edit state, block_id, survey)
    http.json_of(200, block_view(state, id, block))
  })
}

fn remove_block(owner: Staff<Text>, request: Request, id: Str) -> Response {
  database.write(request, owner, (state, _) => {
    mapping.remove_block(edit state, id)
    http.empty(204)
  })
}

fn retry_gates(owner: Staff<Text>, request: Request, id: Str) -> Response {
  database.write(request, owner, (state, _) => {
    block = mapping.retry_gates(edit state, id)
    http.json_of(200, block_view(state, id, block))
  })
}

// A handler that took a MapId would answer 404, which wouldn't tell the owner what's wrong.
fn new_id(id: Str) -> MapId {
  error.check_field("id", MapId.of(id), "must be 1 to 40 of a-z, 0-9, - and _")
}
