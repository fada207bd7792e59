// Keeps many of the longest routes open on the built server, and checks that they leave room for
// another walker's route, her report and a change to the map.
import exec
import json
import web
import ./driver {
  ReportForm, Route, Survey, enter, hire, longest_name, map_id, put, quota, start, up_to_quota,
}

// One chain of blocks, with mailboxes only at its far end.
data Chain { has_longest_names: Bool, walkers: Int }

fn Chain.id(self, letter: Str, number: Int) -> Text {
  if @has_longest_names { map_id(number) } else { "{letter}{number}" }
}

fn Chain.survey(self, number: Int) -> Text {
  street = if @has_longest_names { longest_name } else { "Mill Lane" }
  (from, to) = (@id("c", number), @id("c", number + 1))
  mailboxes = if number >= 4_800 { 1_000 } else { 0 }
  json.encode(Survey { street, from, to, metres: 5, left: mailboxes, right: mailboxes })
}

fn Chain.ask(self, walker: web.Client, corner: Int, minutes: Int) -> Route {
  asking = json.object().put("corner", @id("c", corner)).put("minutes", minutes).put("bag", 10)
  walker.post_json<Route>("/routes", asking.finish())
}

fn Chain.take_short_turn(self, owner: web.Client, ann: web.Client) {
  route = @ask(ann, quota - 1, 30)
  if route.flyers != 10 or route.steps.size != 2 { panic("the route isn't along one block") }
  for step in route.steps {
    form = ReportForm { block: step.block, side: step.side else continue }
    _ = ann.post("/routes/{route.id}/reports", :json(json.encode(form)))
  }

  put(owner, "/blocks/{@id("b", quota - 2)}", @survey(quota - 2))
  correction = web.Request { method: "PUT", body: :json(@survey(0)) }
  :response(refusal) =
    owner.send("/blocks/{@id("b", 0)}", correction) else panic("there's no reply")
  if refusal.status != 409 or not refusal.body.contains(`"in_use"`) {
    panic("the block isn't in use")
  }
}

fn Chain.crowd(self, folder: Setting) {
  var server = start(folder)
  owner = enter("/login", "olga", "olga password")
  up_to_quota(number => put(owner, "/corners/{@id("c", number)}", `{"name":"A corner"}`))
  up_to_quota(number => {
    if number < quota - 1 { put(owner, "/blocks/{@id("b", number)}", @survey(number)) }
  })

  put(owner, "/terms", `{"cents_per_flyer":10}`)
  _ = owner.post("/stock", :json(`{"flyers":100000}`))
  for number in 0..@walkers {
    if @ask(hire(owner, "walker{number}"), 0, 720).steps.size < 9_600 {
      panic("the route is short")
    }
  }

  ann = hire(owner, "ann")
  @take_short_turn(owner, ann)
  _ = exec.stop(server, :kill, 0s)
  server = start(folder)
  @take_short_turn(owner, ann)
  if exec.stop(server, :term, 10s) is not :exited(0) { panic("the server didn't stop cleanly") }
}

fn main() {
  Chain { has_longest_names: true, walkers: 60 }.crowd("long")
  Chain { has_longest_names: false, walkers: 150 }.crowd("short")
}
