import json
import tasks
import server/scenarios {
  Reply, TestClient, anonymous, as_user, checkpoint, count_writes_containing, kill, power_loss,
  start,
}
import /src/older_boards { with_two_owners }
import /src/scenes {
  account_path, ask_for_route, change_password, hired, log_in_owner, one_block_board, refusal,
  report, route_path, sign_up, try_join, try_login, uneven_board, with_server,
}

with scenarios

fn set_password(client: TestClient, account: Str, password: Str) -> Reply {
  client.post("{account}/password", json.object().put("password", password).finish())
}

fn gets_in(client: TestClient) -> Bool {
  status = client.get("/routes").status()
  expect status == 200 or status == 401
  status == 200
}

test "a name and a password can be sent as a form too" {
  with_server(() => {
    for path in ["/join", "/login"] {
      reply = anonymous().post(path, "name=ann&password=ann+password", :form)
      expect gets_in(as_user("ann").with_login(reply))
    }
  })
}

test "logging out ends just that session, and needs a token" {
  with_server(() => {
    (_, ann, _) = uneven_board()
    spare = scenes.log_in("ann")
    route = ask_for_route(ann, minutes: 30)
    expect ann.post("/logout", "").status() == 204
    if each(false, true) {
      kill()
      start([])
    }

    expect ann.get("/me").status() == 401 and spare.get("/me").status() == 200
    expect spare.get(route_path(route)).text_at("status") == "open"
    expect anonymous().post("/logout", "").status() == 401
    expect anonymous().get("/healthz").status() == 200
  })
}

test "a walker changes their password, and goes on with their route" {
  with_server(() => {
    (_, ann, route) = one_block_board()
    (spare, account) = (scenes.log_in("ann"), ann.get("/me").body)
    expect refusal(change_password(ann, "a wrong guess", "a better one")) == "403 bad_password"
    expect refusal(change_password(ann, "ann password", "x")) == "400 bad_password"
    changed = change_password(ann, "ann password", "a better one")
    expect changed.status() == 200

    expect not gets_in(ann) and not gets_in(spare)
    expect try_login("ann", "ann password").status() == 401
    login = try_login("ann", "a better one")
    expect changed.body == login.body.replace(login.text_at("token"), changed.text_at("token"))

    renewed = as_user("ann").with_login(changed)
    expect renewed.get("/me").body == account
    expect report(renewed, route, "ab left").text_at("status") == "open"
  })
}

test "anyone who's signed in changes their password, and a restart doesn't bring back the old one" {
  with_server(() => {
    _ = sign_up("di")
    name = each("olga", "di")
    client = scenes.log_in(name)
    expect change_password(client, "{name} password", "a better one").status() == 200

    power_loss()
    start([])
    expect not gets_in(client)
    expect try_login(name, "{name} password").status() == 401
    expect try_login(name, "a better one").int_at("role") == if name == "olga" { 1 } else { 0 }
  })
}

test "only the owner sets the password of a walker, hired or dismissed" {
  with_server(() => {
    (owner, ann, route) = one_block_board()
    (bob, path) = (hired(owner, "bob"), account_path(ann))
    if each(true, false) { expect owner.post("{path}/dismiss", "").status() == 200 }
    (account, shown) = (owner.get(path).body, owner.get(route_path(route)).body)
    for walker in [bob, ann] {
      expect set_password(walker, path, "a better one").status() == 403
    }

    expect set_password(owner, "/walkers/nobody", "a better one").status() == 404

    set = set_password(owner, path, "a better one")
    expect set.status() == 200 and set.int_at("flyers.carried") == 10 and set.body == account
    expect not gets_in(ann) and gets_in(bob) and gets_in(owner)
    expect try_login("ann", "ann password").status() == 401

    renewed = as_user("ann").with_login(try_login("ann", "a better one"))
    expect renewed.get("/me").body == account and renewed.get(route_path(route)).body == shown
  })
}

test "the owner can't set the password of someone who was never hired" {
  with_server(() => {
    di = sign_up("di")
    path = "/walkers/{try_login("di").text_at("id")}"
    expect set_password(log_in_owner(), path, "a better one").status() == 404
    expect gets_in(di) and try_login("di").status() == 200
  })
}

test "an owner's password is never set, even if she's hired as a walker" {
  with_two_owners(() => {
    (owner, name) = (log_in_owner(), each("olga", "petra"))
    if each(true, false) {
      expect owner.post("/walkers", json.object().put("name", name).finish()).status() == 200
    }

    path = "/walkers/{try_login(name).text_at("id")}"
    expect refusal(set_password(owner, path, "a better one")) == "403 outranked"
    expect gets_in(owner) and try_login(name).status() == 200
  })
}

test "a password that /join refuses is refused as a new one, which changes nothing" {
  with_server(() => {
    refused: List<Text> = [
      "",
      "seven 7",
      "iloveyou",
      "ab".repeat(2_049),
      "éléonore",
      "ÉLÉONORE ",
      "e\u{301}léonore",
    ]
    for password in refused {
      expect refusal(try_join("Éléonore", password)) == "400 bad_password"
    }

    walker = as_user("ella").with_login(try_join("Éléonore", "her first one"))
    owner = log_in_owner()
    expect owner.post("/walkers", `{"name":"Éléonore"}`).status() == 200
    for password in refused {
      expect refusal(change_password(walker, "her first one", password)) == "400 bad_password"
      expect refusal(set_password(owner, account_path(walker), password)) == "400 bad_password"
    }

    expect gets_in(walker) and try_login("Éléonore", "her first one").status() == 200
  })
}

test "a login with the old password, just as it's changed, leaves no token that works" {
  with_server(() => {
    owner = log_in_owner()
    ann = hired(owner, "ann")
    (path, is_by_owner) = (account_path(ann), each(true, false))
    (changed, stolen) = simulate(
      only: [],
      () => tasks.all(
        () => if is_by_owner {
          set_password(owner, path, "a better one")
        } else {
          change_password(ann, "ann password", "a better one")
        },
        () => try_login("ann", "ann password"),
      ),
    )

    expect changed.status() == 200
    expect stolen.status() == 401 or not gets_in(as_user("thief").with_login(stolen))
  })
}

test "a thief who changes a password, just as the owner sets it, doesn't keep the account" {
  with_server(() => {
    owner = log_in_owner()
    thief = hired(owner, "ann")
    path = account_path(thief)
    (set, stolen) = simulate(
      only: [],
      () => tasks.all(
        () => set_password(owner, path, "a better one"),
        () => change_password(thief, "ann password", "the thief's own"),
      ),
    )

    expect set.status() == 200 and not gets_in(thief)
    if stolen.status() == 200 { expect not gets_in(as_user("thief").with_login(stolen)) }
    expect try_login("ann", "the thief's own").status() == 401
    expect try_login("ann", "a better one").status() == 200
  })
}

test "a new password isn't saved or logged" {
  with_server(() => {
    owner = log_in_owner()
    ann = hired(owner, "ann")
    (path, since) = (account_path(ann), checkpoint())
    keyed = [ann, owner].map(client => client.with_header("idempotency-key", "once"))
    expect change_password(keyed[0], "ann password", "marzipan one").status() == 200
    expect set_password(keyed[1], path, "marzipan two").status() == 200
    expect count_writes_containing("ann") > 0 and count_writes_containing("marzipan") == 0
    expect since.places_reached("marzipan") == []
  })
}
