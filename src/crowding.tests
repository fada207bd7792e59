// What a request needs mustn't grow with the routes that other walkers have open. This gives each
// request far less memory than a copy of those routes would take.
import json
import server/scenarios { Reply, TestClient, wait }
import ./main as server
import ./scenes {
  account_path, end_early, hired, log_in_owner, owner_settings, refusal, route_path, sides_of,
  start_mailing, try_end,
}
import ./streets { Survey }

with scenarios

const chain = 300
const crowd = 120

fn main() { server.serve(request_memory: 4 << 20) }

fn id_of(number: Int) -> Text { number.zero_pad(40) }

// Only the last third of the chain has mailboxes.
fn put_block(owner: TestClient, number: Int) -> Reply {
  (from, to) = (id_of(number), id_of(number + 1))
  mailboxes = if number >= 200 { 10 } else { 0 }
  survey = Survey {
    street: "🥐".repeat(100),
    from,
    to,
    metres: 5,
    left: mailboxes,
    right: mailboxes,
  }

  owner.put("/blocks/{from}", json.encode(survey))
}

fn ask_from(walker: TestClient, corner: Int) -> Reply {
  asking = json.object().put("corner", id_of(corner)).put("minutes", 720).put("bag", 10)
  route = walker.post("/routes", asking.finish())
  expect route.status() == 201
  route
}

fn report_side(client: TestClient, route: Reply) -> Reply {
  (block, side) = sides_of(route)[0].cut(' ')
  form = json.object().put("block", block).put("side", side else panic("a side has a hand"))
  client.post("{route_path(route)}/reports", form.finish())
}

test "no request needs memory for other walkers' open routes" {
  set_time_limit(5m)
  scenarios.run(main, settings: owner_settings, () => {
    owner = log_in_owner()
    for number in 0..=chain {
      _ = owner.put("/corners/{id_of(number)}", `{"name":"A corner"}`)
    }

    for number in 0..chain { expect put_block(owner, number).status() == 200 }
    expect owner.put("/terms", `{"cents_per_flyer":10}`).status() == 200
    expect owner.post("/stock", `{"flyers":10000}`).status() == 200
    walkers = List.filled_by(crowd, number => hired(owner, "walker{number}"))
    routes = walkers.map(walker => ask_from(walker, 0))
    expect routes.sum(route => route.body.size) > 30_000_000

    ann = hired(owner, "ann")
    (account, last) = (account_path(ann), id_of(chain - 1))
    end_early(ann, ask_from(ann, chain))
    expect owner.delete("/blocks/{last}").status() == 204
    expect put_block(owner, chain - 1).status() == 200
    for reply in [
      put_block(owner, 0),
      owner.delete("/blocks/{id_of(0)}"),
      owner.delete("/corners/{id_of(0)}"),
    ] {
      expect refusal(reply) == "409 in_use"
    }

    expect refusal(start_mailing(owner)) == "409 route_open"
    route = ask_from(ann, chain)
    for reply in [
      ann.post("{account}/losses", `{"flyers":2}`),
      ann.post("{account}/finds", `{"flyers":1}`),
      owner.post("{account}/returns", `{"flyers":1}`),
      report_side(owner, route),
      report_side(walkers[0], routes[0]),
      try_end(walkers[1], routes[1]),
      report_side(walkers[1], routes[1]),
      owner.post("{account_path(walkers[2])}/dismiss", ""),
      owner.post("/blocks/{id_of(0)}/retry", ""),
      ann.get("/routes"),
      ann.get("/blocks"),
      owner.get("/routes?limit=200"),
      owner.get("/board"),
      owner.get("/mailings"),
    ] {
      expect reply.status() == 200
    }

    wait(14h)
    expect start_mailing(owner).status() == 201
  })
}
