// The endpoints for the map.
import error
import json { Json }
import server/http { Request, Response, Staff }
import server/verbs { Verbs }
import /src/state { database }
import /src/streets { Corner, MapId, Name }

pub fn add_routes(edit router: http.Router<Text>) { router.write("PUT /corners/:id", put_corner) }

data CornerForm is Json { name: Name }
data CornerView is Json { id: Text, name: Text }

fn put_corner(owner: Staff<Text>, request: Request, id: Str, form: CornerForm) -> Response {
  corner_id = new_id(id)
  database.write(request, owner, (state, _) => {
    state.corners.put(corner_id, Corner { name: form.name })
    http.json_of(200, CornerView { id, name: form.name })
  })
}

// A handler that took a MapId would answer 404, which wouldn't tell the owner what's wrong.
fn new_id(id: Str) -> MapId {
  error.check_field("id", MapId.of(id), "must be 1 to 40 of a-z, 0-9, - and _")
}
