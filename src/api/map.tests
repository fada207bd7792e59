import json
import server/scenarios { anonymous }
import /src/older_boards { with_saved_ring }
import /src/scenes {
  ask_for_route, end_early, ended_route, enter_block, even_board, hired, log_in_owner,
  one_block_board, refusal, report, sides_of, sign_up, uneven_board, with_server,
}

with scenarios

test "only the owner enters a corner" {
  with_server(() => {
    corner = `{"name":"The bakery"}`
    expect anonymous().put("/corners/a", corner).status() == 401
    expect sign_up("ann").put("/corners/a", corner).status() == 403
    expect log_in_owner().put("/corners/a", corner).body == `{"id":"a","name":"The bakery"}`
  })
}

test "a corner needs a plain id and a name" {
  with_server(() => {
    owner = log_in_owner()
    expect owner.put("/corners/A%20B", `{"name":"x"}`).text_at("field") == "id"
    expect owner.put("/corners/a", `{"name":" "}`).text_at("field") == "name"
  })
}

test "a block is entered, corrected and removed" {
  with_server(() => {
    owner = log_in_owner()
    expect enter_block(owner, "ab", 3, 0).int_at("left.waiting") == 3
    expect enter_block(owner, "ab", 3, 5).status() == 200
    expect owner.get("/blocks/ab").int_at("right.mailboxes") == 5

    expect refusal(owner.delete("/corners/b")) == "409 in_use"
    expect owner.delete("/blocks/ab").status() == 204
    expect owner.delete("/corners/b").status() == 204
    expect owner.get("/blocks/ab").status() == 404
  })
}

test "a block needs real corners, a length and a sensible number of mailboxes" {
  with_server(() => {
    owner = log_in_owner()
    expect enter_block(owner, "ab", each(-1, 1_001), 0).text_at("field") == "left"
    block = `{"street":"Mill Lane","from":"a","to":"z","metres":9,"left":1,"right":1}`
    expect refusal(owner.put("/blocks/az", block)) == "400 no_such_corner"
    expect owner.put("/blocks/az", block.replace("9", "0")).text_at("field") == "metres"
  })
}

test "lists come in pages" {
  with_server(() => {
    owner = log_in_owner()
    for id in ["ab", "bc"] { _ = enter_block(owner, id, 1, 1) }
    expect owner.get("/corners").int_at("items.size") == 3
    next = owner.get("/blocks?limit=1").text_at("next")
    expect owner.get("/blocks?limit=1&from={next}").text_at("items.0.id") == "bc"
  })
}

test "the owner finds the locked gates, and has just those tried again" {
  with_server(() => {
    owner = even_board()
    ann = hired(owner, "ann")
    route = ask_for_route(ann)
    for side in ["ab left", "ab right", "bc left"] { _ = report(ann, route, side) }
    _ = report(ann, route, "bc right", locked: [3])
    expect refusal(ask_for_route(ann)) == "409 no_work"

    locked = owner.get("/blocks?has=locked")
    expect locked.int_at("items.size") == 1 and locked.text_at("items.0.id") == "bc"
    expect owner.post("/blocks/bc/retry", "").int_at("right.waiting") == 1
    again = ask_for_route(ann)
    expect sides_of(again) == ["bc right"] and again.contains(`"mailboxes":[3]`)
  })
}

test "a block that has had flyers can grow, but can't lose them" {
  with_server(() => {
    owner = even_board()
    ann = hired(owner, "ann")
    _ = report(ann, ask_for_route(ann, bag: 5), "ab left")
    expect refusal(owner.delete("/blocks/ab")) == "409 already_visited"
    expect refusal(enter_block(owner, "ab", 4, 5)) == "409 already_visited"
    expect enter_block(owner, "ab", 7, 5).json_at("left")
      == `{"mailboxes":7,"delivered":5,"waiting":2,"locked":[]}`
  })
}

test "a locked gate stops a block from being turned around, until it's corrected away" {
  with_server(() => {
    (owner, ann, _) = uneven_board()
    route = ended_route(ann)
    expect report(ann, route, "ab left", locked: [6], missed: [1, 2, 3, 4, 5]).status() == 200
    expect report(ann, route, "bc left").status() == 200
    for (mark, id) in [("locked", "ab"), ("delivered", "bc")] {
      listed = owner.get("/blocks?has={mark}")
      expect listed.int_at("items.size") == 1 and listed.text_at("items.0.id") == id
    }

    expect refusal(enter_block(owner, "ab", 6, 4, is_turned: true)) == "409 already_visited"
    expect enter_block(owner, "ab", 5, 4).status() == 200
    expect enter_block(owner, "ab", 5, 4, is_turned: true).status() == 200
    expect owner.get("/board").json_at("mailboxes")
      == `{"total":14,"delivered":3,"locked":0,"waiting":11}`
  })
}

fn ring_at(corner: Str) -> Text {
  json.encode(Survey {
    street: "Mill Lane",
    from: corner,
    to: corner,
    metres: 250,
    left: 3,
    right: 2,
  })
}

test "a block can't be given the same corner at both ends" {
  with_server(() => {
    (owner, ann, route) = one_block_board()
    end_early(ann, route)
    blocks = owner.get("/blocks").body
    for (id, corner) in [("ring", "a"), ("ab", "a"), ("ab", "b")] {
      refused = owner.put("/blocks/{id}", ring_at(corner))
      expect refusal(refused) == "400 same_corner" and refused.text_at("field") == "to"
    }

    expect owner.get("/blocks").body == blocks
  })
}

test "a ring that's already saved is given out, and can be corrected where it is" {
  with_saved_ring(() => {
    owner = even_board()
    expect refusal(owner.put("/blocks/aa", ring_at("b"))) == "400 same_corner"

    ann = hired(owner, "ann")
    route = ask_for_route(ann)
    expect sides_of(route)[..2] == ["aa left", "aa right"]
    expect report(ann, route, "aa left").int_at("delivered") == 3
    expect refusal(owner.put("/blocks/aa", ring_at("a"))) == "409 in_use"

    end_early(ann, route)
    expect owner.put("/blocks/aa", ring_at("a")).int_at("metres") == 250
    expect report(ann, route, "aa right").int_at("delivered") == 5
  })
}
