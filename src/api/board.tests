import json
import server/scenarios { kill, start }
import /src/scenes {
  account_path, ask_for_route, even_board, hired, log_in_owner, refusal, report, uneven_board,
  with_server,
}

with scenarios

test "stock is added and corrected, and never falls below nothing" {
  with_server(() => {
    owner = log_in_owner()
    expect owner.post("/stock", `{"flyers":500}`).int_at("on_hand") == 500
    expect owner.post("/stock", `{"flyers":-200}`).body == `{"received":300,"on_hand":300}`
    expect refusal(owner.post("/stock", `{"flyers":-301}`)) == "409 not_in_stock"
  })
}

test "walkers can read the owner's terms" {
  with_server(() => {
    owner = log_in_owner()
    ann = hired(owner, "ann")
    expect ann.get("/terms").status() == 404
    expect owner.put("/terms", `{"cents_per_flyer":12}`).status() == 200
    expect ann.get("/terms").body
      == `{"cents_per_flyer":12,"seconds_per_km":800,"seconds_per_mailbox":20}`
  })
}

fn terms(cents: Int, per_km: Int, per_mailbox: Int) -> Text {
  json.object()
    .put("cents_per_flyer", cents)
    .put("seconds_per_km", per_km)
    .put("seconds_per_mailbox", per_mailbox)
    .finish()
}

test "a pace figure that's left out stays as it was" {
  with_server(() => {
    (owner, ann, _) = uneven_board()
    expect owner.get("/terms").body == terms(10, 800, 20)
    expect owner.put("/terms", terms(10, 1_200, 60)).status() == 200
    kill()
    start([])

    expect owner.put("/terms", `{"cents_per_flyer":12}`).body == terms(12, 1_200, 60)
    expect owner.get("/terms").body == terms(12, 1_200, 60)
    route = ask_for_route(ann, minutes: 10)
    expect ["flyers", "metres", "cents_per_flyer"].map(name => route.int_at(name)) == [6, 200, 12]

    expect owner.put("/terms", `{"cents_per_flyer":12,"seconds_per_mailbox":0}`).body
      == terms(12, 1_200, 0)
    for form in [
      `{"seconds_per_km":900}`,
      `{"cents_per_flyer":9,"seconds_per_km":null}`,
      `{"cents_per_flyer":9,"seconds_per_mailbox":null}`,
      `{"cents_per_flyer":9,"seconds_per_km":0}`,
    ] {
      expect owner.put("/terms", form).status() == 400
    }

    expect owner.get("/terms").body == terms(12, 1_200, 0)
  })
}

test "the board adds up the coverage, the flyers and the pay" {
  with_server(() => {
    owner = even_board()
    (ann, bob) = (hired(owner, "ann"), hired(owner, "bob"))
    _ = report(ann, ask_for_route(ann, bag: 10), "ab left", locked: [1])
    _ = report(bob, ask_for_route(bob), "bc left", missed: [1, 2])
    _ = bob.post("{account_path(bob)}/losses", `{"flyers":1}`)
    _ = owner.post("{account_path(ann)}/returns", `{"flyers":2}`)
    _ = owner.post("{account_path(ann)}/payments", `{"cents":25}`)

    board = owner.get("/board")
    expect board.json_at("mailboxes") == `{"total":20,"delivered":7,"locked":1,"waiting":12}`
    expect board.json_at("sides") == `{"finished":1,"held":2,"free":1}`
    expect board.json_at("flyers")
      == `{"received":100,"on_hand":82,"scrapped":0,"issued":20,"delivered":7,"returned":2,"lost":1,"carried":10}`
    expect board.json_at("cents") == `{"earned":70,"paid":25,"owed":45}`
  })
}
