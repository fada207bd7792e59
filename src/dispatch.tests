import json
import tasks
import server/scenarios { kill, start, wait }
import ./scenes {
  account_path, ask_for_route, earned, end_early, even_board, hired, refusal, report, route_path,
  sides_of, try_end, with_server,
}
import ./streets { Survey }

with scenarios

test "what's left of an ended route goes to the next walker" {
  with_server(() => {
    owner = even_board()
    (ann, bob) = (hired(owner, "ann"), hired(owner, "bob"))
    route = ask_for_route(ann)
    _ = report(ann, route, "ab left")
    expect refusal(ask_for_route(bob)) == "409 no_work"
    expect try_end(bob, route).status() == 404

    ender = if each(true, false) { ann } else { owner }
    expect try_end(ender, route).text_at("status") == "ended"
    expect refusal(try_end(ann, route)) == "409 route_closed"
    expect sides_of(ask_for_route(bob)) == ["ab right", "bc left", "bc right"]
    expect refusal(report(ann, route, "ab right")) == "409 rerouted"
  })
}

test "dismissing a walker frees their sides, and keeps what they're owed" {
  with_server(() => {
    owner = even_board()
    ann = hired(owner, "ann")
    route = ask_for_route(ann)
    _ = report(ann, route, "ab left")
    expect owner.post("{account_path(ann)}/dismiss", "").int_at("cents.owed") == 50
    expect refusal(report(ann, route, "ab right")) == "403 not_hired"
    expect ask_for_route(hired(owner, "bob")).int_at("flyers") == 15
    expect owner.post("/walkers", `{"name":"ann"}`).int_at("flyers.carried") == 15
  })
}

test "a route expires an hour after the walker's time, even across a crash" {
  with_server(() => {
    owner = even_board()
    (ann, bob) = (hired(owner, "ann"), hired(owner, "bob"))
    route = ask_for_route(ann, minutes: 30)
    kill()
    start([])

    wait(89m)
    expect refusal(ask_for_route(bob)) == "409 no_work"
    wait(2m)
    expect ann.get(route_path(route)).text_at("status") == "expired"
    expect ask_for_route(bob).int_at("flyers") == 20
  })
}

test "a late report counts, unless someone else has had the side" {
  with_server(() => {
    owner = even_board()
    (ann, bob) = (hired(owner, "ann"), hired(owner, "bob"))
    late = ask_for_route(ann)
    wait(3h)
    next = ask_for_route(bob, bag: 10)
    _ = report(bob, next, "ab left")

    expect refusal(report(ann, late, "ab left")) == "409 rerouted"
    expect refusal(report(ann, late, "ab right")) == "409 rerouted"
    expect report(ann, late, "bc left").int_at("delivered") == 5
    expect earned(ann) == 50
  })
}

test "a late report and a new route that come at once never both get a side" {
  with_server(() => {
    owner = even_board()
    (ann, bob) = (hired(owner, "ann"), hired(owner, "bob"))
    late = ask_for_route(ann)
    if each(true, false) { wait(3h) } else { end_early(ann, late) }
    (reported, next) = simulate(
      only: [],
      () => tasks.all(() => report(ann, late, "ab left"), () => ask_for_route(bob)),
    )

    if sides_of(next).has("ab left") {
      expect refusal(reported) == "409 rerouted" and earned(ann) == 0
    } else {
      expect reported.status() == 200 and earned(ann) == 50
    }
  })
}

// Mailboxes are numbered from a block's `from` corner, so the route's numbers now mean other ones.
test "a late report is refused once its block has been turned around or moved" {
  with_server(() => {
    owner = even_board()
    ann = hired(owner, "ann")
    late = ask_for_route(ann, bag: 3)
    wait(3h)
    if each(true, false) { expect owner.delete("/blocks/ab").status() == 204 }
    (from, to) = each(("b", "a"), ("a", "c"), ("c", "b"))
    expect owner.put("/blocks/ab", survey_between(from, to)).status() == 200

    expect refusal(report(ann, late, "ab left")) == "409 rerouted"
    expect owner.get("/board").int_at("mailboxes.delivered") == 0

    // A new name or length leaves the mailboxes where they were.
    expect owner.put("/blocks/ab", survey_between("a", "b")).status() == 200
    expect report(ann, late, "ab left").int_at("delivered") == 3
  })
}

fn survey_between(from: Str, to: Str) -> Text {
  json.encode(Survey { street: "New Lane", from, to, metres: 150, left: 5, right: 5 })
}

test "a walker gets at most 50 routes in a day" {
  with_server(() => {
    ann = hired(even_board(), "ann")
    for _ in 0..50 { end_early(ann, ask_for_route(ann)) }
    expect refusal(ask_for_route(ann)) == "429 too_many_routes"
    wait(24h)
    expect ask_for_route(ann).status() == 201
  })
}

test "once a walker is dismissed, the owner can report a side for just one route of theirs" {
  with_server(() => {
    owner = even_board()
    ann = hired(owner, "ann")
    late = ask_for_route(ann)
    wait(3h)
    current = ask_for_route(ann)
    _ = owner.post("{account_path(ann)}/dismiss", "")
    (first, second) = if each(true, false) { (late, current) } else { (current, late) }
    expect report(owner, first, "ab left").int_at("delivered") == 5
    expect refusal(report(owner, second, "ab left")) == "409 rerouted"
    expect earned(ann) == 50
  })
}

test "a late report uses flyers that the walker's next route counted on" {
  with_server(() => {
    ann = hired(even_board(), "ann")
    late = ask_for_route(ann, bag: 10)
    wait(3h)
    next = ann.post("/routes", `{"corner":"c","minutes":60,"bag":10}`)
    for side in sides_of(late) { expect report(ann, late, side).status() == 200 }
    expect refusal(report(ann, next, "bc left")) == "409 not_carried"

    end_early(ann, next)
    expect report(ann, ask_for_route(ann), "bc left").int_at("delivered") == 5
  })
}

test "a late report can lock a gate that the owner has retried" {
  with_server(() => {
    owner = even_board()
    (ann, bob) = (hired(owner, "ann"), hired(owner, "bob"))
    late = ask_for_route(ann)
    wait(49h)
    expect refusal(try_end(owner, late)) == "409 route_closed"
    _ = report(bob, ask_for_route(bob), "ab left", locked: [3])
    expect owner.post("/blocks/ab/retry", "").json_at("left.locked") == "[]"

    expect report(owner, late, "ab left", locked: [3], missed: [1, 2, 4, 5]).status() == 200
    expect owner.get("/blocks/ab").json_at("left.locked") == "[3]"
  })
}
