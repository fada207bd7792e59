import server/scenarios
import /src/scenes { account_path, hired, log_in_owner, refusal, sign_up, with_server }

with scenarios

test "a walker sees the map only while they're hired" {
  with_server(() => {
    (owner, ann) = (log_in_owner(), sign_up("ann"))
    expect refusal(ann.get("/corners")) == "403 not_hired"
    expect ann.post("/walkers", `{"name":"ann"}`).status() == 403

    expect owner.post("/walkers", `{"name":"ann"}`).status() == 200
    expect ann.get("/corners").status() == 200

    expect owner.post("{account_path(ann)}/dismiss", "").status() == 200
    expect refusal(ann.get(each("/corners", "/blocks", "/blocks/ab"))) == "403 not_hired"
    expect ann.get("/me").json_at("is_hired") == "false"
  })
}

test "only someone who has joined can be hired" {
  with_server(() => {
    expect refusal(log_in_owner().post("/walkers", `{"name":"ann"}`)) == "400 no_such_member"
  })
}

test "an account is shown to its walker and the owner" {
  with_server(() => {
    owner = log_in_owner()
    (ann, bob) = (hired(owner, "ann"), hired(owner, "bob"))
    expect owner.get(account_path(ann)).text_at("name") == "ann"
    expect owner.get("/walkers").int_at("items.size") == 2
    expect bob.get(account_path(ann)).status() == 404
  })
}

test "nobody returns or loses flyers that they don't carry" {
  with_server(() => {
    owner = log_in_owner()
    ann = hired(owner, "ann")
    expect refusal(owner.post("{account_path(ann)}/returns", `{"flyers":1}`)) == "409 not_carried"
    expect refusal(ann.post("{account_path(ann)}/losses", `{"flyers":1}`)) == "409 not_carried"
    expect ann.post("{account_path(ann)}/losses", `{"flyers":-1}`).status() == 400
  })
}

test "nobody is paid what they haven't earned" {
  with_server(() => {
    owner = log_in_owner()
    ann = hired(owner, "ann")
    expect refusal(owner.post("{account_path(ann)}/payments", `{"cents":1}`)) == "409 not_owed"
  })
}
