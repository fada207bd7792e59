// Each of these plays a scene twice, with a difference in Ann's work, and compares all that the
// others are sent. That covers what the proof leaves out: the handlers, the list of routes and its
// cursors, and the replies to writes.
import server/scenarios { TestClient, anonymous }
import server/two_worlds
import ./scenes {
  account_path, ask_for_route, ended_route, even_board, hired, report, sign_up, try_end,
  with_server,
}

with scenarios

// Bob is a walker, and Di has only joined.
fn outsiders_with(bob: TestClient) -> List<TestClient> { [bob, sign_up("di"), anonymous()] }

test "nobody else can tell that Ann had a route" {
  set_time_limit(5m)
  two_worlds.run(with_server, worlds => {
    owner = even_board()
    (ann, bob) = (hired(owner, "ann"), hired(owner, "bob"))
    outsiders = outsiders_with(bob)

    // Hers comes between two of Bob's, where a page of his list has to step over it.
    _ = ended_route(bob, bag: 10)
    hidden = worlds.secretly(owner: ann, outsiders: outsiders, () => ended_route(ann, bag: 10))
    _ = ended_route(bob, bag: 10)

    for outsider in outsiders {
      _ = try_end(outsider, hidden)
      for side in ["ab left", "bc left"] { _ = report(outsider, hidden, side) }
    }

    worlds.also_get([
      "/routes?limit=1", "/routes?limit=2", "/routes?status=ended&limit=1",
      "/routes?mailing=1&limit=1",
    ])
  })
}

test "nobody else can tell what Ann has lost, found, returned or been paid" {
  set_time_limit(5m)
  two_worlds.run(with_server, worlds => {
    owner = even_board()
    (ann, bob) = (hired(owner, "ann"), hired(owner, "bob"))
    outsiders = outsiders_with(bob)
    account = account_path(ann)
    _ = report(ann, ask_for_route(ann, bag: 10), "ab left")

    _ = worlds.secretly(owner: ann, outsiders: outsiders, () => {
      expect owner.post("{account}/payments", `{"cents":30}`).status() == 200
      expect owner.post("{account}/returns", `{"flyers":2}`).status() == 200
      expect ann.post("{account}/losses", `{"flyers":3}`).status() == 200
      ann.post("{account}/finds", `{"flyers":1}`)
    })

    for outsider in outsiders {
      _ = outsider.post("{account}/losses", `{"flyers":3}`)
      _ = outsider.post("{account}/finds", `{"flyers":1}`)
    }
  })
}

// The team shares the map, so Bob may see that a side is held or delivered, but not by whom.
test "nobody else can tell whether Ann or Cy is working a street" {
  set_time_limit(5m)
  two_worlds.run(with_server, worlds => {
    owner = even_board()
    (ann, bob, cy) = (hired(owner, "ann"), hired(owner, "bob"), hired(owner, "cy"))
    _ = worlds.secretly_either(
      owner: ann,
      outsiders: outsiders_with(bob),
      () => report(ann, ask_for_route(ann, bag: 10), "ab left", locked: [2]),
      () => report(cy, ask_for_route(cy, bag: 10), "ab left", locked: [2]),
    )

    expect ask_for_route(bob, minutes: 3).status() == 409
    expect ask_for_route(bob).status() == 201
  })
}
