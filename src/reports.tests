import json
import tasks
import server/scenarios { TestClient, day, kill, move_clock, start, wait }
import ./scenes {
  account_path, amount, ask_for_route, carried, earned, end_early, ended_route, enter_block,
  even_board, expiry_of, flyers_of, hired, on_hand, one_block_board, refusal, report, route_path,
  sides_of, start_mailing, try_end, uneven_board, wait_until, with_server,
}
import ./streets { Survey }

with scenarios

test "reports update the coverage, the pay and the flyers" {
  with_server(() => {
    owner = even_board()
    ann = hired(owner, "ann")
    route = ask_for_route(ann, bag: 10)
    expect report(ann, route, "ab left").text_at("status") == "open"
    expect report(ann, route, "ab right", locked: [2, 4]).text_at("status") == "finished"

    expect ann.get("/blocks/ab").json_at("right")
      == `{"mailboxes":5,"delivered":3,"waiting":0,"locked":[2,4]}`
    expect flyers_of(ann) == `{"issued":10,"delivered":8,"returned":0,"lost":0,"carried":2}`
    expect owner.post("{account_path(ann)}/payments", `{"cents":50}`).json_at("cents")
      == `{"earned":80,"paid":50,"owed":30}`

    // Her two spare flyers count toward the next route, which leaves the locked gates out.
    expect sides_of(ask_for_route(ann)) == ["bc left", "bc right"]
    expect flyers_of(ann) == `{"issued":18,"delivered":8,"returned":0,"lost":0,"carried":10}`
  })
}

test "missed mailboxes go to the next walker at once" {
  with_server(() => {
    owner = even_board()
    (ann, bob, cy) = (hired(owner, "ann"), hired(owner, "bob"), hired(owner, "cy"))
    route = ask_for_route(ann, bag: 10)
    _ = ask_for_route(bob)
    _ = report(ann, route, "ab left", missed: [5])

    rest = ask_for_route(cy)
    expect sides_of(rest) == ["ab left"] and rest.contains(`"mailboxes":[5]`)
  })
}

test "a route pays the rate that it was issued at" {
  with_server(() => {
    owner = even_board()
    ann = hired(owner, "ann")
    route = ask_for_route(ann)
    _ = owner.put("/terms", `{"cents_per_flyer":1}`)
    _ = report(owner, route, "ab left")
    expect earned(ann) == 50
  })
}

test "a report has to be about the walker's own route" {
  with_server(() => {
    owner = even_board()
    ann = hired(owner, "ann")
    route = ask_for_route(ann, bag: 10)
    expect report(hired(owner, "bob"), route, "ab left").status() == 404
    expect refusal(report(ann, route, "bc left")) == "400 not_on_route"
    expect refusal(report(ann, route, "ab left", locked: [6])) == "400 not_on_route"
    expect refusal(report(ann, route, "ab left", missed: [6])) == "400 not_on_route"
    expect refusal(report(ann, route, "ab left", locked: [1], missed: [1])) == "400 listed_twice"
    expect report(ann, route, "ab left", locked: [1, 1]).int_at("delivered") == 4
  })
}

test "lost and returned flyers can't be delivered" {
  with_server(() => {
    owner = even_board()
    ann = hired(owner, "ann")
    route = ask_for_route(ann, bag: 10)
    _ = ann.post("{account_path(ann)}/losses", `{"flyers":4}`)
    _ = owner.post("{account_path(ann)}/returns", `{"flyers":3}`)
    expect refusal(report(ann, route, "ab left")) == "409 not_carried"
    expect ann.get("/blocks/ab").int_at("left.delivered") == 0

    _ = report(ann, route, "ab left", missed: [4, 5])
    expect flyers_of(ann) == `{"issued":10,"delivered":3,"returned":3,"lost":4,"carried":0}`
  })
}

test "a side that's reported twice at once is paid once" {
  with_server(() => {
    ann = hired(even_board(), "ann")
    route = ask_for_route(ann)
    statuses =
      simulate(only: [], () => tasks.map_index(2, _ => report(ann, route, "ab left").status()))
    expect statuses.sorted() == [200, 409]
    expect earned(ann) == 50
  })
}

// The reply to a write with an idempotency key is kept in memory for a day, and each side is a
// write.
test "the reply to a report is small, however long the route is" {
  with_server(() => {
    owner = even_board()
    for end in "cdefghijklmnopqrstuv".chars { _ = enter_block(owner, "a{end}", 1, 1) }
    ann = hired(owner, "ann")
    route = ask_for_route(ann, bag: 100)
    expect route.int_at("steps.size") == 44
    expect report(ann, route, "ab left", locked: [2]).body.size < 400
    expect ann.get(route_path(route)).contains(`"locked":[2],"missed":[]`)
  })
}

test "work on an ended route is paid, unless its side has gone to someone else" {
  with_server(() => {
    (owner, ann, route) = one_block_board()
    ender = if each(true, false) { ann } else { owner }
    end_early(ender, route)

    late = report(ann, route, "ab left")
    expect late.status() == 200
    expect late.text_at("status") == "ended" and late.int_at("delivered") == 6
    expect earned(ann) == 60 and carried(ann) == 4

    next = ask_for_route(hired(owner, "bob"), minutes: 30)
    expect sides_of(next) == ["ab right"] and next.int_at("flyers") == 4
    board = owner.get("/board").body
    expect refusal(report(ann, route, "ab right")) == "409 rerouted"
    expect owner.get("/board").body == board and earned(ann) == 60 and carried(ann) == 4
  })
}

test "only the owner reports for a dismissed walker, who is paid at the route's rate" {
  with_server(() => {
    (owner, ann, route) = one_block_board()
    expect owner.post("{account_path(ann)}/dismiss", "").status() == 200
    expect owner.put("/terms", `{"cents_per_flyer":20}`).status() == 200
    expect refusal(report(ann, route, "ab left")) == "403 not_hired"

    expect report(owner, route, "ab left", locked: [3]).status() == 200
    expect report(owner, route, "ab right").text_at("status") == "ended"
    expect earned(ann) == 90 and carried(ann) == 1
    expect refusal(report(owner, route, "ab left")) == "409 already_reported"
  })
}

test "an ended route's flyers can't be reported once they're handed back" {
  with_server(() => {
    (owner, ann, route) = one_block_board()
    end_early(owner, route)
    expect owner.post("{account_path(ann)}/returns", `{"flyers":10}`).status() == 200
    expect refusal(report(ann, route, "ab left")) == "409 not_carried"
    expect owner.get("/board").int_at("mailboxes.waiting") == 10
  })
}

test "a late report counts, unless someone else has had the side" {
  with_server(() => {
    owner = even_board()
    (ann, bob) = (hired(owner, "ann"), hired(owner, "bob"))
    late = ask_for_route(ann)
    wait(3h)
    next = ask_for_route(bob, bag: 10)
    _ = report(bob, next, "ab left")

    expect refusal(report(ann, late, "ab left")) == "409 rerouted"
    expect refusal(report(ann, late, "ab right")) == "409 rerouted"
    expect report(ann, late, "bc left").int_at("delivered") == 5
    expect earned(ann) == 50
  })
}

test "a late report and a new route that come at once never both get a side" {
  with_server(() => {
    owner = even_board()
    (ann, bob) = (hired(owner, "ann"), hired(owner, "bob"))
    late = ask_for_route(ann)
    if each(true, false) { wait(3h) } else { end_early(ann, late) }
    (reported, next) = simulate(
      only: [],
      () => tasks.all(() => report(ann, late, "ab left"), () => ask_for_route(bob)),
    )

    if sides_of(next).has("ab left") {
      expect refusal(reported) == "409 rerouted" and earned(ann) == 0
    } else {
      expect reported.status() == 200 and earned(ann) == 50
    }
  })
}

// Mailboxes are numbered from a block's `from` corner, so the route's numbers now mean other ones.
test "a late report is refused once its block has been turned around or moved" {
  with_server(() => {
    owner = even_board()
    ann = hired(owner, "ann")
    late = ask_for_route(ann, bag: 3)
    wait(3h)
    if each(true, false) { expect owner.delete("/blocks/ab").status() == 204 }
    (from, to) = each(("b", "a"), ("a", "c"), ("c", "b"))
    expect owner.put("/blocks/ab", survey_between(from, to)).status() == 200

    expect refusal(report(ann, late, "ab left")) == "409 rerouted"
    expect owner.get("/board").int_at("mailboxes.delivered") == 0

    // A new name or length leaves the mailboxes where they were.
    expect owner.put("/blocks/ab", survey_between("a", "b")).status() == 200
    expect report(ann, late, "ab left").int_at("delivered") == 3
  })
}

fn survey_between(from: Str, to: Str) -> Text {
  json.encode(Survey { street: "New Lane", from, to, metres: 150, left: 5, right: 5 })
}

test "once a walker is dismissed, the owner can report a side for just one route of theirs" {
  with_server(() => {
    owner = even_board()
    ann = hired(owner, "ann")
    late = ask_for_route(ann)
    wait(3h)
    current = ask_for_route(ann)
    _ = owner.post("{account_path(ann)}/dismiss", "")
    (first, second) = if each(true, false) { (late, current) } else { (current, late) }
    expect report(owner, first, "ab left").int_at("delivered") == 5
    expect refusal(report(owner, second, "ab left")) == "409 rerouted"
    expect earned(ann) == 50
  })
}

test "a late report uses flyers that the walker's next route counted on" {
  with_server(() => {
    ann = hired(even_board(), "ann")
    late = ask_for_route(ann, bag: 10)
    wait(3h)
    next = ann.post("/routes", `{"corner":"c","minutes":60,"bag":10}`)
    for side in sides_of(late) { expect report(ann, late, side).status() == 200 }
    expect refusal(report(ann, next, "bc left")) == "409 not_carried"

    end_early(ann, next)
    expect report(ann, ask_for_route(ann), "bc left").int_at("delivered") == 5
  })
}

test "a late report can lock a gate that the owner has retried" {
  with_server(() => {
    owner = even_board()
    (ann, bob) = (hired(owner, "ann"), hired(owner, "bob"))
    late = ask_for_route(ann)
    wait(49h)
    expect refusal(try_end(owner, late)) == "409 route_closed"
    _ = report(bob, ask_for_route(bob), "ab left", locked: [3])
    expect owner.post("/blocks/ab/retry", "").json_at("left.locked") == "[]"

    expect report(owner, late, "ab left", locked: [3], missed: [1, 2, 4, 5]).status() == 200
    expect owner.get("/blocks/ab").json_at("left.locked") == "[3]"
  })
}

test "a walker can report until 48 hours after a route expires, and the owner at any time" {
  with_server(() => {
    (owner, ann, route) = one_block_board()
    if each(true, false) { end_early(ann, route) }

    wait_until(expiry_of(route) + 48h - 1s)
    expect report(ann, route, "ab left").status() == 200
    wait(1s)
    expect refusal(report(ann, route, "ab right")) == "409 too_late"
    expect refusal(report(ann, route, "ab left")) == "409 already_reported"

    wait(day * 7)
    expect report(owner, route, "ab right").status() == 200
    expect earned(ann) == 100 and carried(ann) == 0
  })
}

test "a walker hears that a report is too late before that its side has moved on" {
  with_server(() => {
    (owner, ann, route) = one_block_board()
    wait(50h)
    next = ask_for_route(hired(owner, "bob"))
    expect report(owner, next, "ab left").status() == 200
    for side in ["ab left", "ab right"] {
      expect refusal(report(ann, route, side)) == "409 too_late"
      expect refusal(report(owner, route, side)) == "409 rerouted"
    }
  })
}

test "once a later route has been given a side, only the owner reports it on an earlier one" {
  with_server(() => {
    (owner, ann, bob) = uneven_board()
    (anns, bobs) = (ended_route(ann), ended_route(bob))
    expect bobs.int_at("flyers") == 15
    expect refusal(report(ann, anns, "ab left")) == "409 rerouted"
    expect report(bob, bobs, "ab left").status() == 200
    expect refusal(report(owner, anns, "ab left")) == "409 rerouted"
    expect report(owner, anns, "ab right").status() == 200 and earned(ann) == 40

    expect start_mailing(owner).status() == 201
    kill()
    start([])
    expect refusal(report(ann, anns, "bc left")) == "409 rerouted"
    expect report(bob, bobs, "bc left").status() == 200 and earned(bob) == 90
  })
}

test "a walker's own later route counts too, but not one of another mailing" {
  with_server(() => {
    (owner, ann, bob) = uneven_board()
    _ = owner.put("/terms", `{"cents_per_flyer":1000}`)
    first = ask_for_route(ann, minutes: 30)
    end_early(owner, first)
    _ = owner.put("/terms", `{"cents_per_flyer":10}`)
    second = ended_route(ann)
    expect refusal(report(ann, first, "ab left")) == "409 rerouted"
    expect report(ann, second, "ab left").status() == 200

    expect start_mailing(owner).status() == 201
    expect ended_route(bob).int_at("flyers") == 15
    expect report(ann, second, "ab right").status() == 200 and earned(ann) == 100
  })
}

test "a later route takes over just the sides that it serves, even in part or to no effect" {
  with_server(() => {
    (_, ann, bob) = uneven_board()
    anns = ended_route(ann)
    bobs = ask_for_route(bob, bag: 1)
    [side] = sides_of(bobs) else panic("one flyer is for one side")
    if each(true, false) {
      wait(3h)
    } else {
      expect report(bob, bobs, side, missed: [1]).text_at("status") == "finished"
    }

    expect refusal(report(ann, anns, side, missed: [1])) == "409 rerouted"
    for other in sides_of(anns).filter(each => each != side) {
      expect report(ann, anns, other).status() == 200
    }
  })
}

test "a later route takes over a side even if its block was turned around in between" {
  with_server(() => {
    (owner, ann, bob) = uneven_board()
    anns = ended_route(ann)
    expect enter_block(owner, "ab", 6, 4, is_turned: true).status() == 200
    bobs = ended_route(bob)
    expect bobs.int_at("flyers") == 15
    expect enter_block(owner, "ab", 6, 4).status() == 200

    for (client, route) in [(ann, anns), (bob, bobs), (owner, bobs)] {
      expect refusal(report(client, route, "ab left")) == "409 rerouted"
    }

    expect report(owner, anns, "ab left").status() == 200 and earned(ann) == 60
  })
}

test "the later route is the one that was issued later, even if the clock was set back" {
  with_server(() => {
    (_, ann, bob) = uneven_board()
    anns = ended_route(ann)
    kill()
    move_clock(-1h)
    start([])
    bobs = ended_route(bob)
    expect refusal(report(ann, anns, "ab left")) == "409 rerouted"
    expect report(bob, bobs, "ab left").status() == 200
  })
}

test "a report is refused for a later route, a wrong mailbox, a changed map, and then a short bag" {
  with_server(() => {
    (owner, ann, bob) = uneven_board()
    route = ended_route(ann)
    expect ann.post("{account_path(ann)}/losses", amount("flyers", 15)).status() == 200
    expect enter_block(owner, "ab", 6, 4, is_turned: true).status() == 200
    expect refusal(report(ann, route, "ab left", locked: [7])) == "400 not_on_route"
    expect refusal(report(ann, route, "ab left")) == "409 rerouted"
    expect refusal(report(ann, route, "bc left")) == "409 not_carried"

    _ = ended_route(bob)
    expect refusal(report(ann, route, "bc left", locked: [7])) == "409 rerouted"
    expect refusal(report(owner, route, "bc left", locked: [7])) == "400 not_on_route"
    expect on_hand(owner) == 70
  })
}

test "a refusal names the mailbox that isn't waiting, or the flyers that are in the bag" {
  with_server(() => {
    (owner, ann, bob) = uneven_board()
    route = ended_route(ann)
    expect report(bob, ended_route(bob), "ab left", missed: [1, 3, 5, 6]).status() == 200
    for (locked, missed, number) in [([2], [1], 4), ([2], [4], 2)] {
      refused = report(owner, route, "ab left", locked: locked, missed: missed)
      expect refusal(refused) == "409 rerouted"
      expect refused.text_at("message") == "mailbox {number} isn't waiting any more"
    }

    expect ann.post("{account_path(ann)}/losses", amount("flyers", 14)).status() == 200
    expect owner.post("/stock", amount("flyers", -68)).int_at("on_hand") == 2
    expect report(owner, route, "ab right").text_at("message") == "the walker carries only 1 flyers"
  })
}

test "the owner's report issues what the walker is short of, if the stock covers it" {
  with_server(() => {
    (owner, ann, _) = uneven_board()
    first = ended_route(ann)
    expect start_mailing(owner).status() == 201
    second = ask_for_route(ann, minutes: 30)
    for side in sides_of(second) { expect report(ann, second, side).status() == 200 }
    expect on_hand(owner) == 85

    expect refusal(report(ann, first, "ab left")) == "409 not_carried"
    expect report(owner, first, "ab left").status() == 200
    expect flyers_of(ann) == `{"issued":21,"delivered":21,"returned":0,"lost":0,"carried":0}`
    expect earned(ann) == 210 and on_hand(owner) == 79
    expect owner.get("/mailings/1").int_at("cents_earned") == 60

    expect owner.post("/stock", `{"flyers":-76}`).status() == 200
    expect refusal(report(owner, first, "ab right")) == "409 not_carried"
    expect on_hand(owner) == 3
    expect report(owner, first, "ab right", missed: [4]).status() == 200
    expect ann.get("/me").int_at("flyers.issued") == 24
    expect earned(ann) == 240 and on_hand(owner) == 0
  })
}

test "a shortfall on an open route is issued once, and not for a report that's refused" {
  with_server(() => {
    (owner, ann, _) = uneven_board()
    route = ask_for_route(ann, minutes: 30)
    expect ann.post("{account_path(ann)}/losses", `{"flyers":13}`).status() == 200
    expect refusal(report(ann, route, "ab left")) == "409 not_carried"
    expect refusal(report(owner, route, "ab left", locked: [7])) == "400 not_on_route"

    keyed = owner.with_header("idempotency-key", "left")
    for _ in 0..2 { expect report(keyed, route, "ab left").status() == 200 }
    expect refusal(report(owner, route, "ab left")) == "409 already_reported"
    expect flyers_of(ann) == `{"issued":19,"delivered":6,"returned":0,"lost":13,"carried":0}`
    expect on_hand(owner) == 81
  })
}

test "a shortfall and a new route that come at once don't both get the last flyers" {
  with_server(() => {
    (owner, ann, bob) = uneven_board()
    late = ended_route(ann, bag: 10)
    expect ann.post("{account_path(ann)}/losses", `{"flyers":10}`).status() == 200
    expect start_mailing(owner).status() == 201
    expect owner.post("/stock", `{"flyers":-84}`).int_at("on_hand") == 6
    (reported, asked) = simulate(
      only: [],
      () => tasks.all(() => report(owner, late, "ab left"), () => ask_for_route(bob)),
    )

    if reported.status() == 200 {
      expect refusal(asked) == "409 out_of_flyers" and earned(ann) == 60
    } else {
      expect refusal(reported) == "409 not_carried" and asked.int_at("flyers") == 6
    }

    expect on_hand(owner) == 0
  })
}
