// Tests of the whole server. The first two find each endpoint by themselves.
import tasks
import server/access_test { Customer }
import server/request_search
import server/scenarios { TestClient }
import ./scenes {
  account_path, ask_for_route, change_password, earned, end_early, enter_block, even_board, hired,
  log_in, log_in_owner, report, route_path, sides_of, start_mailing, with_server,
}

with scenarios

fn with_board(scene: fn()) {
  with_server(() => {
    owner = even_board()
    _ = enter_block(owner, "cd", 30, 30)
    _ = start_mailing(owner)
    scene()
  })
}

// Each walker is a customer, to be kept apart from the others. This uses each endpoint that a
// made-up request wouldn't get to work, and leaves the walker partway along a route.
fn set_up_walker(name: Str) -> Customer {
  owner = log_in_owner()
  _ = change_password(hired(owner, name), "{name} password", "{name} password")
  walker = log_in(name)
  _ = owner.put("/corners/spare", `{"name":"Spare"}`)
  _ = owner.delete("/corners/spare")
  end_early(walker, ask_for_route(walker, bag: 10))

  route = ask_for_route(walker, bag: 10)
  sides = sides_of(route) catch _ { panic("a route has steps") }
  _ = report(walker, route, sides[0], locked: [1, 2, 3])
  _ = walker.post("{account_path(walker)}/losses", `{"flyers":2}`)
  _ = walker.post("{account_path(walker)}/finds", `{"flyers":1}`)
  _ = owner.post("{account_path(walker)}/returns", `{"flyers":1}`)
  _ = owner.post("{account_path(walker)}/payments", `{"cents":1}`)

  Customer {
    people: [walker, log_in(name)],
    staff: [owner],
    staff_only: [
      "PUT DELETE /corners/:id",
      "PUT DELETE POST /blocks/*",
      "/board",
      "/mailings/*",
      "/stock",
      "PUT /terms",
      "/walkers",
      "/walkers/:id/dismiss",
      "/walkers/:id/password",
      "/walkers/:id/payments",
      "/walkers/:id/returns",
    ],
  }
}

test "each endpoint keeps walkers apart" {
  set_time_limit(5m)

  access_test.run(with_board, set_up_walker, [
    :shared("GET /terms"),
    :shared("GET /corners"),
    :shared("GET /blocks/*"),
  ])
}

test "no sequence of requests breaks a rule" (seed: request_search.Seed) {
  set_time_limit(5m)
  request_search.run(with_board, seed, set_up_walker)
}

fn keyed(client: TestClient, key: Str) -> TestClient { client.with_header("idempotency-key", key) }

// This runs many times, each with a different fault inside `simulate`.
test "whatever fails, an acknowledged write is kept and a retry doesn't count twice" {
  with_server(() => {
    owner = even_board()
    (ann, bob) = (hired(owner, "ann"), hired(owner, "bob"))
    route = ask_for_route(ann, bag: 10)
    (reported, asked) = simulate(
      () => tasks.all(
        () => report(keyed(ann, "report"), route, "ab left"),
        () => ask_for_route(keyed(bob, "ask")),
      )
    )

    // A call that was cut off has no status, so this matches on how it ended.
    if reported.end is :status(200) { expect earned(ann) == 50 }
    if asked.end is :status(201) { expect bob.get(route_path(asked)).status() == 200 }

    expect report(keyed(ann, "report"), route, "ab left").status() == 200
    expect sides_of(ask_for_route(keyed(bob, "ask"))) == ["bc left", "bc right"]
    expect owner.get("/board").json_at("flyers")
      == `{"received":100,"on_hand":80,"scrapped":0,"issued":20,"delivered":5,"returned":0,"lost":0,"carried":15}`
  })
}
