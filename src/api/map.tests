import server/scenarios { anonymous }
import /src/scenes { log_in_owner, enter_block, refusal, sign_up, with_server }

with scenarios

test "only the owner enters a corner" {
  with_server(() => {
    corner = `{"name":"The bakery"}`
    expect anonymous().put("/corners/a", corner).status() == 401
    expect sign_up("ann").put("/corners/a", corner).status() == 403
    expect log_in_owner().put("/corners/a", corner).body == `{"id":"a","name":"The bakery"}`
  })
}

test "a corner needs a plain id and a name" {
  with_server(() => {
    owner = log_in_owner()
    expect owner.put("/corners/A%20B", `{"name":"x"}`).text_at("field") == "id"
    expect owner.put("/corners/a", `{"name":" "}`).text_at("field") == "name"
  })
}

test "a block is entered, corrected and removed" {
  with_server(() => {
    owner = log_in_owner()
    expect enter_block(owner, "ab", 3, 0).int_at("left.waiting") == 3
    expect enter_block(owner, "ab", 3, 5).status() == 200
    expect owner.get("/blocks/ab").int_at("right.mailboxes") == 5

    expect refusal(owner.delete("/corners/b")) == "409 in_use"
    expect owner.delete("/blocks/ab").status() == 204
    expect owner.delete("/corners/b").status() == 204
    expect owner.get("/blocks/ab").status() == 404
  })
}

test "a block needs real corners, a length and a sensible number of mailboxes" {
  with_server(() => {
    owner = log_in_owner()
    expect enter_block(owner, "ab", each(-1, 1_001), 0).text_at("field") == "left"
    block = `{"street":"Mill Lane","from":"a","to":"z","metres":9,"left":1,"right":1}`
    expect refusal(owner.put("/blocks/az", block)) == "400 no_such_corner"
    expect owner.put("/blocks/az", block.replace("9", "0")).text_at("field") == "metres"
  })
}

test "lists come in pages" {
  with_server(() => {
    owner = log_in_owner()
    for id in ["ab", "bc"] { _ = enter_block(owner, id, 1, 1) }
    expect owner.get("/corners").int_at("items.size") == 3
    next = owner.get("/blocks?limit=1").text_at("next")
    expect owner.get("/blocks?limit=1&from={next}").text_at("items.0.id") == "bc"
  })
}
