import server/scenarios
import /src/scenes {
  account_path, amount, ask_for_route, carried, hired, log_in_owner, refusal, report, sign_up,
  uneven_board, with_server,
}

with scenarios

test "a walker sees the map only while they're hired" {
  with_server(() => {
    (owner, ann) = (log_in_owner(), sign_up("ann"))
    expect refusal(ann.get("/corners")) == "403 not_hired"
    expect ann.post("/walkers", `{"name":"ann"}`).status() == 403

    expect owner.post("/walkers", `{"name":"ann"}`).status() == 200
    expect ann.get("/corners").status() == 200

    expect owner.post("{account_path(ann)}/dismiss", "").status() == 200
    expect refusal(ann.get(each("/corners", "/blocks", "/blocks/ab"))) == "403 not_hired"
    expect ann.get("/me").json_at("is_hired") == "false"
  })
}

test "only someone who has joined can be hired" {
  with_server(() => {
    expect refusal(log_in_owner().post("/walkers", `{"name":"ann"}`)) == "400 no_such_member"
  })
}

test "an account is shown to its walker and the owner" {
  with_server(() => {
    owner = log_in_owner()
    (ann, bob) = (hired(owner, "ann"), hired(owner, "bob"))
    expect owner.get(account_path(ann)).text_at("name") == "ann"
    expect owner.get("/walkers").int_at("items.size") == 2
    expect bob.get(account_path(ann)).status() == 404
  })
}

test "nobody returns or loses flyers that they don't carry" {
  with_server(() => {
    owner = log_in_owner()
    ann = hired(owner, "ann")
    expect refusal(owner.post("{account_path(ann)}/returns", `{"flyers":1}`)) == "409 not_carried"
    expect refusal(ann.post("{account_path(ann)}/losses", `{"flyers":1}`)) == "409 not_carried"
    expect ann.post("{account_path(ann)}/losses", `{"flyers":-1}`).status() == 400
  })
}

test "nobody is paid what they haven't earned" {
  with_server(() => {
    owner = log_in_owner()
    ann = hired(owner, "ann")
    expect refusal(owner.post("{account_path(ann)}/payments", `{"cents":1}`)) == "409 not_owed"
  })
}

test "a dismissed walker keeps their routes and account, and can report once they're hired again" {
  with_server(() => {
    (owner, ann, _) = uneven_board()
    (account, route) = (account_path(ann), ask_for_route(ann, minutes: 30))
    expect report(ann, route, "ab left").status() == 200
    expect owner.post("{account}/dismiss", "").status() == 200

    listed = ann.get("/routes")
    expect listed.int_at("items.size") == 1 and listed.text_at("items.0.status") == "ended"
    expect ann.post("{account}/losses", amount("flyers", 2)).status() == 200
    expect owner.post("{account}/payments", amount("cents", 60)).status() == 200
    expect refusal(ann.get("/terms")) == "403 not_hired"

    expect owner.post("/walkers", `{"name":"ann"}`).status() == 200
    expect report(ann, route, "ab right").status() == 200
    expect carried(ann) == 3
    expect ann.get("/me").json_at("cents") == `{"earned":100,"paid":60,"owed":40}`
  })
}
