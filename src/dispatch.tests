import server/scenarios { kill, start, wait }
import ./scenes {
  account_path, ask_for_route, end_early, even_board, hired, refusal, report, route_path, sides_of,
  try_end, with_server,
}

with scenarios

test "what's left of an ended route goes to the next walker" {
  with_server(() => {
    owner = even_board()
    (ann, bob) = (hired(owner, "ann"), hired(owner, "bob"))
    route = ask_for_route(ann)
    _ = report(ann, route, "ab left")
    expect refusal(ask_for_route(bob)) == "409 no_work"
    expect try_end(bob, route).status() == 404

    ender = if each(true, false) { ann } else { owner }
    expect try_end(ender, route).text_at("status") == "ended"
    expect refusal(try_end(ann, route)) == "409 route_closed"
    expect sides_of(ask_for_route(bob)) == ["ab right", "bc left", "bc right"]
    expect refusal(report(ann, route, "ab right")) == "409 rerouted"
  })
}

test "dismissing a walker frees their sides, and keeps what they're owed" {
  with_server(() => {
    owner = even_board()
    ann = hired(owner, "ann")
    route = ask_for_route(ann)
    _ = report(ann, route, "ab left")
    expect owner.post("{account_path(ann)}/dismiss", "").int_at("cents.owed") == 50
    expect refusal(report(ann, route, "ab right")) == "403 not_hired"
    expect ask_for_route(hired(owner, "bob")).int_at("flyers") == 15
    expect owner.post("/walkers", `{"name":"ann"}`).int_at("flyers.carried") == 15
  })
}

test "a route expires an hour after the walker's time, even across a crash" {
  with_server(() => {
    owner = even_board()
    (ann, bob) = (hired(owner, "ann"), hired(owner, "bob"))
    route = ask_for_route(ann, minutes: 30)
    kill()
    start([])

    wait(89m)
    expect refusal(ask_for_route(bob)) == "409 no_work"
    wait(2m)
    expect ann.get(route_path(route)).text_at("status") == "expired"
    expect ask_for_route(bob).int_at("flyers") == 20
  })
}

test "a walker gets at most 50 routes in a day" {
  with_server(() => {
    ann = hired(even_board(), "ann")
    for _ in 0..50 { end_early(ann, ask_for_route(ann)) }
    expect refusal(ask_for_route(ann)) == "429 too_many_routes"
    wait(24h)
    expect ask_for_route(ann).status() == 201
  })
}
