import tasks
import server/scenarios { Reply, TestClient, anonymous, kill, start }
import ./scenes {
  account_path, amount, ask_for_route, earned, end_early, flyers_of, new_flyer, on_hand, refusal,
  report, route_path, sign_up, start_mailing, uneven_board, with_server,
}

with scenarios

// `account` and `route` are Ann's.
data Scene { owner: TestClient, ann: TestClient, bob: TestClient, account: Text, route: Reply }

// Ann has an open route and carries 15 flyers, and 85 are on hand.
fn Scene.new() -> Scene {
  (owner, ann, bob) = uneven_board()
  Scene { owner, ann, bob, account: account_path(ann), route: ask_for_route(ann, minutes: 30) }
}

fn lose(walker: TestClient, flyers: Int) {
  expect walker.post("{account_path(walker)}/losses", amount("flyers", flyers)).status() == 200
}

fn find(walker: TestClient, flyers: Int) -> Reply {
  walker.post("{account_path(walker)}/finds", amount("flyers", flyers))
}

test "a find moves flyers from lost to carried, and changes nothing else" {
  with_server(() => {
    Scene { owner, ann, route, .. } = Scene()
    blocks = owner.get("/blocks")
    lose(ann, 10)
    found = find(ann, 4)
    expect found.status() == 200
    expect found.json_at("flyers")
      == `{"issued":15,"delivered":0,"returned":0,"lost":6,"carried":9}`
    expect found.json_at("cents") == `{"earned":0,"paid":0,"owed":0}`
    if each(false, true) {
      kill()
      start([])
    }

    expect ann.get("/me").body == found.body
    expect owner.get("/board").json_at("flyers")
      == `{"received":100,"on_hand":85,"scrapped":0,`
        + `"issued":15,"delivered":0,"returned":0,"lost":6,"carried":9}`
    expect ann.get(route_path(route)).body == route.body
    expect owner.get("/blocks").body == blocks.body
  })
}

test "found flyers can be delivered for pay" {
  with_server(() => {
    Scene { ann, route, .. } = Scene()
    lose(ann, 15)
    expect refusal(report(ann, route, "ab left")) == "409 not_carried"
    expect find(ann, 6).status() == 200
    expect report(ann, route, "ab left").status() == 200
    expect flyers_of(ann) == `{"issued":15,"delivered":6,"returned":0,"lost":9,"carried":0}`
    expect earned(ann) == 60
  })
}

test "a find can cover several losses, and counts toward the next route" {
  with_server(() => {
    Scene { owner, ann, route, .. } = Scene()
    for flyers in [7, 8] { lose(ann, flyers) }
    end_early(ann, route)
    expect find(ann, 15).status() == 200
    expect ask_for_route(ann, minutes: 30).int_at("flyers") == 15
    expect ann.get("/me").int_at("flyers.issued") == 15
    expect on_hand(owner) == 85
  })
}

test "a refused find changes nothing, and a repeated one counts once" {
  with_server(() => {
    Scene { ann, bob, account, .. } = Scene()
    lose(ann, 5)
    for flyers in [6, 1_000_000] { expect refusal(find(ann, flyers)) == "409 not_lost" }
    out_of_range = [0, -1, 1_000_001].map(flyers => amount("flyers", flyers))
    for body in out_of_range + [`{"flyers":1.5}`, `{}`] {
      expect ann.post("{account}/finds", body).status() == 400
    }

    for other in [bob, sign_up("di")] {
      expect other.post("{account}/finds", amount("flyers", 1)).status() == 404
    }

    expect anonymous().post("{account}/finds", amount("flyers", 1)).status() == 401
    expect refusal(find(bob, 1)) == "409 not_lost"
    expect flyers_of(ann) == `{"issued":15,"delivered":0,"returned":0,"lost":5,"carried":10}`

    keyed = ann.with_header("idempotency-key", "bus")
    for _ in 0..2 {
      expect keyed.post("{account}/finds", amount("flyers", 3)).status() == 200
    }

    expect flyers_of(ann) == `{"issued":15,"delivered":0,"returned":0,"lost":2,"carried":13}`
    expect refusal(find(ann, 3)) == "409 not_lost"
  })
}

test "a dismissed walker and the owner can both report a find, which can then be returned" {
  with_server(() => {
    Scene { owner, ann, account, .. } = Scene()
    lose(ann, 15)
    expect owner.post("{account}/dismiss", "").status() == 200
    expect find(ann, 10).status() == 200
    expect owner.post("/walkers/nobody/finds", amount("flyers", 5)).status() == 404
    expect owner.post("{account}/finds", amount("flyers", 5)).status() == 200
    expect owner.post("{account}/returns", amount("flyers", 15)).status() == 200
    expect flyers_of(ann) == `{"issued":15,"delivered":0,"returned":15,"lost":0,"carried":0}`
    expect on_hand(owner) == 100
  })
}

test "a bag that its walker and the owner report at once is found once" {
  with_server(() => {
    Scene { owner, ann, account, .. } = Scene()
    lose(ann, 10)
    replies = simulate(
      only: [],
      () => tasks.map([ann, owner], client => client.post("{account}/finds", amount("flyers", 10))),
    )

    expect replies.map(reply => reply.status()).sorted() == [200, 409]
    expect flyers_of(ann) == `{"issued":15,"delivered":0,"returned":0,"lost":0,"carried":15}`
  })
}

fn change_print(owner: TestClient) {
  expect start_mailing(owner, new_flyer).status() == 201
  expect owner.post("/stock", amount("flyers", 50)).status() == 200
}

test "a loss can be found in a later mailing that has the same flyer" {
  with_server(() => {
    Scene { owner, ann, route, .. } = Scene()
    lose(ann, 15)
    end_early(ann, route)
    expect start_mailing(owner).status() == 201
    expect find(ann, 15).int_at("flyers.carried") == 15
  })
}

test "nobody can find flyers that were lost before a new flyer" {
  with_server(() => {
    Scene { owner, ann, account, route, .. } = Scene()
    lose(ann, 15)
    end_early(ann, route)
    change_print(owner)
    if each(false, true) {
      expect start_mailing(owner).status() == 201
      kill()
      start([])
    }

    for client in [ann, owner] {
      expect refusal(client.post("{account}/finds", amount("flyers", 1))) == "409 old_flyer"
    }

    expect refusal(find(ann, 16)) == "409 not_lost"
    expect flyers_of(ann) == `{"issued":15,"delivered":0,"returned":0,"lost":15,"carried":0}`
  })
}

test "a walker who lost both prints can find just the new one, until it's replaced too" {
  with_server(() => {
    Scene { owner, ann, route, .. } = Scene()
    lose(ann, 15)
    end_early(ann, route)
    change_print(owner)
    end_early(ann, ask_for_route(ann))
    lose(ann, 4)
    expect refusal(find(ann, 5)) == "409 old_flyer"
    expect find(ann, 4).int_at("flyers.carried") == 15

    lose(ann, 15)
    change_print(owner)
    expect refusal(find(ann, 1)) == "409 old_flyer"
  })
}

test "of a find and a new flyer that come at once, just one is accepted" {
  with_server(() => {
    Scene { owner, ann, account, route, .. } = Scene()
    lose(ann, 15)
    end_early(ann, route)
    (found, started) = simulate(
      only: [],
      () => tasks.all(
        () => ann.post("{account}/finds", amount("flyers", 15)),
        () => start_mailing(owner, new_flyer),
      ),
    )

    if found.status() == 200 {
      expect refusal(started) == "409 still_carried"
    } else {
      expect refusal(found) == "409 old_flyer" and started.status() == 201
    }
  })
}
