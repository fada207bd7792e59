import json
import tasks
import server/scenarios { Reply, TestClient, kill, wait }
import ./scenes {
  account_path, ask_for_route, carried, earned, end_early, ended_route, enter_block, expiry_of,
  new_flyer, on_hand, refusal, report, sides_of, start_mailing, uneven_board, wait_until,
  with_server,
}
import ./streets { Survey }

with scenarios

fn ask(walker: TestClient) -> Reply { ask_for_route(walker, minutes: 30) }

// A mailing's delivered, locked and waiting mailboxes, and its cents.
fn totals(mailing: Reply) -> (Int, Int, Int, Int) {
  counts = ["delivered", "locked", "waiting"].map(name => mailing.int_at("mailboxes.{name}"))
  expect counts.sum() == mailing.int_at("mailboxes.total")
  (counts[0], counts[1], counts[2], mailing.int_at("cents_earned"))
}

test "the next mailing serves every mailbox again, and the accounts carry on" {
  with_server(() => {
    (owner, ann, bob) = uneven_board()
    first = ask(ann)
    _ = report(ann, first, "ab left", locked: [3])
    for side in ["ab right", "bc left", "bc right"] { _ = report(ann, first, side) }

    easter = start_mailing(owner)
    expect easter.status() == 201
    expect easter.body
      == `{"number":2,"name":"Easter","new_flyer":false,`
        + `"mailboxes":{"total":15,"delivered":0,"locked":0,"waiting":15},"cents_earned":0}`

    second = ask(ann)
    expect second.int_at("flyers") == 15 and second.int_at("mailing") == 2
    expect on_hand(owner) == 71
    for side in sides_of(second) { _ = report(ann, second, side) }

    if each(false, true) {
      kill()
      scenarios.start([])
    }

    expect earned(ann) == 290
    board = owner.get("/board")
    expect ["mailing", "mailboxes.delivered", "flyers.delivered"].map(path => board.int_at(path))
      == [2, 15, 29]

    (closed, current) = (owner.get("/mailings/1"), owner.get("/mailings/2"))
    expect totals(closed) == (14, 1, 0, 140) and closed.contains("closed_at")
    expect totals(current) == (15, 0, 0, 150) and not current.contains("closed_at")
    expect owner.get("/mailings").json_at("items") == "[{current.body},{closed.body}]"

    for query in ["mailing=1", "mailing=1&status=finished"] {
      listed = ann.get("/routes?{query}")
      expect listed.int_at("items.size") == 1
        and listed.text_at("items.0.id") == first.text_at("id")
    }

    expect ann.get("/routes?mailing=1&status=ended").int_at("items.size") == 0
    expect bob.get("/routes?mailing=1").int_at("items.size") == 0
  })
}

test "only the current mailing's visits stop a block from being corrected or removed" {
  with_server(() => {
    (owner, ann, _) = uneven_board()
    route = ask(ann)
    for side in sides_of(route) { _ = report(ann, route, side, locked: [1]) }
    _ = start_mailing(owner)
    closed = owner.get("/mailings/1").body

    expect owner.post("/blocks/ab/retry", "").status() == 200
    expect enter_block(owner, "ab", 1, 0).status() == 200
    expect owner.delete("/blocks/bc").status() == 204
    expect report(ann, ask(ann), "ab left").status() == 200
    expect refusal(owner.delete("/blocks/ab")) == "409 already_visited"
    expect owner.get("/mailings/1").body == closed
  })
}

test "a start and a route that are asked for at once never leave an open route in a closed mailing" {
  with_server(() => {
    (owner, ann, _) = uneven_board()
    (started, route) =
      simulate(only: [], () => tasks.all(() => start_mailing(owner), () => ask(ann)))
    if started.status() == 201 {
      expect route.int_at("mailing") == 2
    } else {
      expect refusal(started) == "409 route_open" and route.int_at("mailing") == 1
    }
  })
}

test "whatever fails, a start that's retried makes one mailing, and keeps the last one's visits" {
  with_server(() => {
    (owner, ann, _) = uneven_board()
    route = ask(ann)
    _ = report(ann, route, "ab left", locked: [3])
    end_early(ann, route)

    keyed = owner.with_header("idempotency-key", "easter")
    started = simulate(() => start_mailing(keyed))
    if started.end is :status(201) { expect owner.get("/board").int_at("mailing") == 2 }

    expect start_mailing(keyed).int_at("number") == 2
    expect totals(owner.get("/mailings/1")) == (5, 1, 9, 50)
    expect totals(owner.get("/mailings/2")) == (0, 0, 15, 0)
  })
}

test "a late report counts toward its own mailing, at its own rate, until the usual deadline" {
  with_server(() => {
    (owner, ann, bob) = uneven_board()
    late = ended_route(ann)
    _ = start_mailing(owner)
    _ = owner.put("/terms", `{"cents_per_flyer":20}`)
    next = ask(bob)
    expect next.int_at("flyers") == 15

    expect report(ann, late, "ab left").status() == 200
    expect earned(ann) == 60 and carried(ann) == 9
    expect totals(owner.get("/mailings/1")) == (6, 0, 9, 60)
    expect totals(owner.get("/mailings/2")) == (0, 0, 15, 0)
    expect report(bob, next, "ab left").status() == 200
    expect earned(bob) == 120

    wait_until(expiry_of(late) + 48h)
    expect refusal(report(ann, late, "ab right")) == "409 too_late"
    expect report(owner, late, "ab right").status() == 200
  })
}

test "a closed mailing judges a late report by its own coverage, even of a removed block" {
  with_server(() => {
    (owner, ann, bob) = uneven_board()
    anns = ended_route(ann)
    bobs = ask(bob)
    _ = report(bob, bobs, "ab left")
    end_early(bob, bobs)
    _ = start_mailing(owner)
    expect owner.delete("/blocks/ab").status() == 204
    expect totals(owner.get("/mailings/2")) == (0, 0, 5, 0)
    expect totals(owner.get("/mailings/1")) == (6, 0, 9, 60)

    expect refusal(report(owner, anns, "ab left")) == "409 rerouted"
    expect report(owner, anns, "ab right").status() == 200
    expect refusal(report(bob, bobs, "ab right")) == "409 rerouted"
    expect totals(owner.get("/mailings/1")) == (10, 0, 5, 100)
    expect owner.get("/blocks/ab").status() == 404
  })
}

const ab = Survey { street: "Mill Lane", from: "a", to: "b", metres: 100, left: 6, right: 4 }

// Removes ab, turns it around or shortens it, so that a route's numbers for it no longer hold.
fn spoil_ab(owner: TestClient) {
  expect owner.delete("/blocks/ab").status() == 204
  if each(true, false) { return }
  survey = each(Survey { ..ab, from: "b", to: "a" }, Survey { ..ab, left: 5 })
  expect owner.put("/blocks/ab", json.encode(survey)).status() == 200
}

test "a change to the map after a mailing closed costs nobody their pay" {
  with_server(() => {
    (owner, ann, _) = uneven_board()
    late = ask(ann)
    wait(2h)
    expect start_mailing(owner).status() == 201
    spoil_ab(owner)
    expect start_mailing(owner).status() == 201
    kill()
    scenarios.start([])

    expect report(ann, late, "ab left", locked: [2], missed: [3]).status() == 200
    expect totals(owner.get("/mailings/1")) == (4, 1, 10, 40)
  })
}

test "a change to the map before a mailing closed can't be undone for it" {
  with_server(() => {
    (owner, ann, _) = uneven_board()
    late = ended_route(ann)
    spoil_ab(owner)
    _ = start_mailing(owner)
    expect owner.put("/blocks/ab", json.encode(ab)).status() == 200
    expect refusal(report(ann, late, "ab left")) == "409 rerouted"
  })
}

test "a gate that was locked when its mailing closed stays locked there" {
  with_server(() => {
    (owner, ann, bob) = uneven_board()
    late = ended_route(ann)
    _ = report(bob, ended_route(bob), "bc right", locked: [1], missed: [2])
    _ = start_mailing(owner)
    expect owner.post("/blocks/bc/retry", "").status() == 200
    expect refusal(report(owner, late, "bc right")) == "409 rerouted"
    expect report(owner, late, "bc right", missed: [1]).int_at("delivered") == 1
  })
}

test "two late reports of a side that come along with a start are paid once, in their own mailing" {
  with_server(() => {
    (owner, ann, bob) = uneven_board()
    (anns, bobs) = (ended_route(ann), ended_route(bob))
    replies = simulate(
      only: [],
      () => tasks.all(
        () => report(owner, anns, "ab left"),
        () => start_mailing(owner),
        () => report(bob, bobs, "ab left"),
      ),
    )

    expect [replies.0.status(), replies.2.status()].sorted() == [200, 409]
    expect totals(owner.get("/mailings/1")) == (6, 0, 9, 60)
    expect totals(owner.get("/mailings/2")) == (0, 0, 15, 0)
  })
}

const far_end = `{"name":"Far end","blocks":["bc","bc"]}`

test "a mailing with a list serves and counts just those blocks" {
  with_server(() => {
    (owner, ann, bob) = uneven_board()
    expect totals(start_mailing(owner, far_end)) == (0, 0, 5, 0)
    outside = ann.get("/blocks/ab")
    expect outside.json_at("in_mailing") == "false"
    expect outside.json_at("left") == `{"mailboxes":6,"delivered":0,"waiting":0,"locked":[]}`
    expect ann.get("/blocks").int_at("items.size") == 2
    waiting = ann.get("/blocks?has=waiting")
    expect waiting.int_at("items.size") == 1 and waiting.text_at("items.0.id") == "bc"
    expect waiting.json_at("items.0.in_mailing") == "true"

    route = ask(ann)
    expect ["flyers", "metres", "empty_metres"].map(name => route.int_at(name)) == [5, 400, 200]
    expect refusal(ask(bob)) == "409 no_work"
    expect enter_block(owner, "ac", 7, 7).json_at("in_mailing") == "false"
    board = owner.get("/board")
    expect board.int_at("mailboxes.total") == 5
    expect board.json_at("sides") == `{"finished":0,"held":2,"free":0}`

    end_early(ann, route)
    expect totals(start_mailing(owner, `{"name":"All"}`)) == (0, 0, 29, 0)
    expect enter_block(owner, "cd", 1, 0).json_at("in_mailing") == "true"
    expect totals(owner.get("/mailings/3")) == (0, 0, 30, 0)
    expect report(ann, route, "bc left").status() == 200
    expect totals(owner.get("/mailings/2")) == (3, 0, 2, 30)
  })
}

test "a listed block that's removed drops out until it's entered again" {
  with_server(() => {
    (owner, ann, _) = uneven_board()
    _ = start_mailing(owner, far_end)
    expect owner.delete("/blocks/bc").status() == 204
    expect totals(owner.get("/mailings/2")) == (0, 0, 0, 0)
    expect refusal(ask(ann)) == "409 no_work"

    expect enter_block(owner, "bc", 4, 0).json_at("in_mailing") == "true"
    expect sides_of(ask(ann)) == ["bc left"]
  })
}

test "a late report counts even if its block is outside the current mailing" {
  with_server(() => {
    (owner, ann, _) = uneven_board()
    late = ended_route(ann)
    _ = start_mailing(owner, far_end)
    expect report(ann, late, "ab left").int_at("delivered") == 6
    expect owner.get("/blocks/ab").int_at("left.delivered") == 0
  })
}

fn listing(ids: [Text]) -> Text {
  json.object().put("name", "Some").put("blocks", ids).finish()
}

test "a list has 1 to 5,000 ids, all on the map" {
  with_server(() => {
    (owner, _, _) = uneven_board()
    for count in [0, 5_001] {
      refused = start_mailing(owner, listing(List<Text>.filled(count, "ab")))
      expect refused.status() == 400 and refused.text_at("field") == "blocks"
    }

    for id in ["zz", "AB", ""] {
      expect refusal(start_mailing(owner, listing(["ab", id]))) == "400 no_such_block"
    }

    expect start_mailing(owner, listing(List<Text>.filled(5_000, "ab"))).int_at("number") == 2
  })
}

test "a start's refusals come in order, and change nothing" {
  with_server(() => {
    (owner, ann, _) = uneven_board()
    for reply in [ann.get("/mailings"), ann.get("/mailings/1"), start_mailing(ann)] {
      expect reply.status() == 403
    }

    _ = ask(ann)
    for form in [`{}`, `{"name":" "}`, listing([])] {
      expect start_mailing(owner, form).status() == 400
    }

    expect refusal(start_mailing(owner, listing(["zz"]))) == "400 no_such_block"
    expect refusal(start_mailing(owner, new_flyer)) == "409 route_open"

    _ = owner.post("{account_path(ann)}/dismiss", "")
    board = owner.get("/board")
    refused = start_mailing(owner, new_flyer)
    expect refusal(refused) == "409 still_carried"
    expect refused.text_at("message") == "ann still carries the old flyer"
    expect owner.get("/mailings/2").status() == 404
    expect owner.get("/board").body == board.body and board.int_at("flyers.on_hand") == 85

    keyed = owner.with_header("idempotency-key", "easter")
    for _ in 0..2 { expect start_mailing(keyed).int_at("number") == 2 }
    expect owner.get("/mailings/3").status() == 404
  })
}

test "a new flyer scraps the stock, and ends the reports of all earlier routes" {
  with_server(() => {
    (owner, ann, _) = uneven_board()
    first = ask(ann)
    _ = report(ann, first, "ab left")
    end_early(ann, first)
    _ = owner.post("{account_path(ann)}/returns", `{"flyers":9}`)
    expect start_mailing(owner, new_flyer).json_at("new_flyer") == "true"
    board = owner.get("/board")
    expect ["received", "on_hand", "scrapped", "delivered"].map(
      name => board.int_at("flyers.{name}")
    ) == [100, 0, 94, 6]
    expect refusal(ask(ann)) == "409 out_of_flyers"

    expect owner.post("/stock", `{"flyers":50}`).body == `{"received":150,"on_hand":50}`
    second = ended_route(ann)
    expect second.int_at("flyers") == 15
    reporter = if each(true, false) { ann } else { owner }
    expect refusal(report(reporter, first, "ab right")) == "409 old_flyer"

    expect start_mailing(owner).json_at("new_flyer") == "false"
    expect owner.get("/mailings/2").json_at("new_flyer") == "true"
    expect refusal(report(reporter, first, "ab right")) == "409 old_flyer"
    expect report(reporter, second, "ab right").status() == 200
  })
}

test "a walker hears of an old flyer after that it's too late, and before that the side moved on" {
  with_server(() => {
    (owner, ann, _) = uneven_board()
    (first, second) = (ended_route(ann), ended_route(ann))
    _ = report(ann, second, "ab left")
    _ = ann.post("{account_path(ann)}/losses", `{"flyers":9}`)
    _ = start_mailing(owner)
    expect start_mailing(owner, new_flyer).status() == 201

    expect refusal(report(ann, second, "ab left")) == "409 already_reported"
    expect refusal(report(ann, first, "ab left")) == "409 old_flyer"
    wait(50h)
    expect refusal(report(ann, first, "ab left")) == "409 too_late"
    expect refusal(report(owner, first, "ab left")) == "409 old_flyer"
  })
}
