import server/scenarios
import /src/scenes { ask_for_route, report, two_block_board, with_server }

with scenarios

test "a fresh board is the first mailing" {
  with_server(() => {
    (owner, ann, _) = two_block_board()
    route = ask_for_route(ann)
    expect report(ann, route, "ab left", locked: [3]).int_at("mailing") == 1
    expect owner.get("/board").int_at("mailing") == 1

    first = `{"number":1,"name":"First mailing","new_flyer":false,`
      + `"mailboxes":{"total":15,"delivered":5,"locked":1,"waiting":9},"cents_earned":50}`
    expect owner.get("/mailings/1").body == first
    expect owner.get("/mailings").body == `{"items":[` + first + "]}"
    for number in ["0", "2", "-1", "one"] { expect owner.get("/mailings/{number}").status() == 404 }

    expect ann.get("/routes?mailing=1").int_at("items.size") == 1
    expect ann.get("/routes?mailing=2").int_at("items.size") == 0
    expect ann.get("/routes?mailing=one").status() == 400
  })
}
