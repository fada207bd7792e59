import server/scenarios
import /src/scenes { ask_for_route, report, start_mailing, uneven_board, with_server }

with scenarios

test "a fresh board is the first mailing" {
  with_server(() => {
    (owner, ann, _) = uneven_board()
    route = ask_for_route(ann)
    expect report(ann, route, "ab left", locked: [3]).int_at("mailing") == 1
    expect owner.get("/board").int_at("mailing") == 1

    first = `{"number":1,"name":"First mailing","new_flyer":false,`
      + `"mailboxes":{"total":15,"delivered":5,"locked":1,"waiting":9},"cents_earned":50}`
    expect owner.get("/mailings/1").body == first
    expect owner.get("/mailings").body == `{"items":[` + first + "]}"
    for number in ["0", "2", "-1", "one"] { expect owner.get("/mailings/{number}").status() == 404 }

    expect ann.get("/routes?mailing=1").int_at("items.size") == 1
    expect ann.get("/routes?mailing=2").int_at("items.size") == 0
    expect ann.get("/routes?mailing=one").status() == 400
  })
}

test "mailings come in pages, newest first, even if one starts in between" {
  with_server(() => {
    (owner, _, _) = uneven_board()
    for _ in 2..=4 { _ = start_mailing(owner) }
    first = owner.get("/mailings?limit=2&from={each("", "junk", "0", "5")}")
    expect (first.int_at("items.0.number"), first.int_at("items.1.number")) == (4, 3)

    _ = start_mailing(owner)
    last = owner.get("/mailings?limit=2&from={first.text_at("next")}")
    expect (last.int_at("items.0.number"), last.int_at("items.1.number")) == (2, 1)
    expect first.int_at("items.size") == 2 and not last.contains(`"next"`)
  })
}
