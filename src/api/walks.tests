import tasks
import server/scenarios
import /src/scenes {
  amount, ask_for_route, earned, end_early, enter_block, even_board, flyers_of, hired, log_in_owner,
  refusal, report, route_path, sides_of, sign_up, uneven_board, with_server,
}

with scenarios

test "a walker gets a loop that fits their bag, and the flyers for it" {
  with_server(() => {
    owner = even_board()
    ann = hired(owner, "ann")
    route = ask_for_route(ann, bag: 10)
    expect sides_of(route) == ["ab left", "ab right"]
    expect (route.int_at("metres"), route.int_at("empty_metres"), route.int_at("minutes"))
      == (200, 0, 3)
    expect flyers_of(ann) == `{"issued":10,"delivered":0,"returned":0,"lost":0,"carried":10}`

    path = route_path(route)
    expect ann.get(path).body == route.body and owner.get(path).body == route.body
    expect hired(owner, "bob").get(path).status() == 404
  })
}

test "a loop fits the walker's time" {
  with_server(() => {
    ann = hired(even_board(), "ann")
    expect refusal(ask_for_route(ann, minutes: 2)) == "409 no_work"
    expect ask_for_route(ann, minutes: 3).int_at("flyers") == 10
  })
}

test "a walker needs a job, terms, stock and a real corner, and has one route at a time" {
  with_server(() => {
    owner = log_in_owner()
    ann = hired(owner, "ann")
    expect refusal(ask_for_route(sign_up("bob"))) == "403 not_hired"
    expect refusal(ask_for_route(ann)) == "400 no_such_corner"
    _ = enter_block(owner, "ab", 5, 5)
    expect refusal(ask_for_route(ann)) == "409 no_terms"
    _ = owner.put("/terms", `{"cents_per_flyer":10}`)
    expect refusal(ask_for_route(ann)) == "409 out_of_flyers"
    _ = owner.post("/stock", `{"flyers":3}`)
    expect ask_for_route(ann).int_at("flyers") == 3
    expect refusal(ask_for_route(ann)) == "409 route_open"
  })
}

test "walkers who ask at once never share a side" {
  with_server(() => {
    owner = even_board()
    walkers = ["ann", "bob", "cy"].map(name => hired(owner, name))
    replies = simulate(only: [], () => tasks.map_index(3, i => ask_for_route(walkers[i], bag: 10)))
    expect replies.map(reply => reply.status()).sorted() == [201, 201, 409]
    sides = replies.filter(reply => reply.status() == 201).flat_map(reply => sides_of(reply))
    expect sides.sorted() == ["ab left", "ab right", "bc left", "bc right"]
  })
}

test "a block can't be changed while an open route goes along it" {
  with_server(() => {
    owner = even_board()
    _ = ask_for_route(hired(owner, "ann"), bag: 10)
    expect refusal(enter_block(owner, "ab", 1, 1)) == "409 in_use"
    expect refusal(owner.delete("/blocks/ab")) == "409 in_use"
    expect enter_block(owner, "bc", 1, 1).status() == 200
  })
}

test "a walker lists their own routes, and the owner everyone's" {
  with_server(() => {
    owner = even_board()
    (ann, bob) = (hired(owner, "ann"), hired(owner, "bob"))
    end_early(ann, ask_for_route(ann))
    _ = ask_for_route(ann, bag: 10)
    newest = ask_for_route(bob).text_at("id")

    expect ann.get("/routes").int_at("items.size") == 2
    expect owner.get("/routes").text_at("items.0.id") == newest
    expect owner.get("/routes?status=open").int_at("items.size") == 2
  })
}

test "a route can have the most time, flyers and pay that the limits allow, and no more" {
  with_server(() => {
    (owner, ann, _) = uneven_board()
    for (minutes, bag) in [(0, 50), (721, 50), (30, 0), (30, 5_001)] {
      expect ask_for_route(ann, minutes: minutes, bag: bag).status() == 400
    }

    for limit in [0, 201] { expect ann.get("/blocks?limit={limit}").status() == 400 }
    expect owner.put("/terms", amount("cents_per_flyer", 10_001)).status() == 400
    expect owner.put("/terms", amount("cents_per_flyer", 10_000)).status() == 200

    route = ask_for_route(ann, minutes: 720, bag: 5_000)
    expect ["flyers", "metres", "minutes"].map(name => route.int_at(name)) == [15, 400, 11]
    expect owner.put("/corners/a", `{"name":"The bakery"}`).status() == 200
    expect ann.get(route_path(route)).body == route.body
    expect report(ann, route, "ab left").status() == 200 and earned(ann) == 60_000
  })
}
