import json
import random
import server/scenarios { TestClient, as_user, kill, power_loss, start }
import ./scenes {
  account_path, ask_for_route, log_in, log_in_owner, refusal, report, restart_as, try_join,
  try_login, uneven_board, with_server,
}

with scenarios

test "a start that adds an owner shuts out the earlier one, and the board carries on" {
  with_server(() => {
    (olga, ann, _) = uneven_board()
    route = ask_for_route(ann, minutes: 30)
    board = olga.get("/board").body
    restart_as("petra")

    petra = log_in("petra")
    expect olga.get("/board").status() == 401
    expect olga.post("/stock", `{"flyers":1}`).status() == 401
    expect petra.get("/board").body == board
    expect report(ann, route, "ab left").status() == 200

    for name in ["petra", "olga", "ann"] {
      kill()
      restart_as(name)
      expect [petra, olga, ann].map(client => client.get("/board").status()) == [200, 401, 403]
      expect refusal(try_login("olga")) == "403 shut_out"
    }
  })
}

test "an owner who is shut out keeps her route and her pay as a walker" {
  with_server(() => {
    (olga, ann, _) = uneven_board()
    expect olga.post("/walkers", `{"name":"olga"}`).status() == 200
    (account, route) = (account_path(olga), ask_for_route(olga, minutes: 30))
    expect route.int_at("flyers") == 15
    restart_as("petra")

    petra = log_in("petra")
    expect olga.get("/me").status() == 401
    expect refusal(ask_for_route(ann, minutes: 30)) == "409 no_work"
    expect report(petra, route, "ab left").status() == 200
    expect petra.post("{account}/dismiss", "").int_at("cents.earned") == 60
    expect ask_for_route(ann, minutes: 30).int_at("flyers") == 9
    expect refusal(petra.post("{account}/password", `{"password":"a better one"}`))
      == "403 outranked"
    expect refusal(try_login("olga")) == "403 shut_out"
  })
}

// What each kind of account gets from `GET /board`.
table Standing | status: Int {
  member       | 403
  owner        | 200
  shut_out     | 401
}

data Account { standing: Standing, session: TestClient }

test "whatever is started, and whoever joins or is hired, just the newest owner gets in" (
  seed: u32,
) {
  with_server(() => {
    var rng = random.new(seed), accounts = Map<Text, Account>()
    accounts["olga"] = Account { standing: :owner, session: log_in_owner() }
    for _ in 0..12 {
      name = ["olga", "petra", "quinn", "rosa", "sam"][rng.below(5)]
      is_new = not accounts.has(name)
      match rng.below(6) {
        0 => {
          joined = try_join(name)
          expect (joined.status() < 300) == is_new
          if is_new {
            accounts[name] = Account {
              standing: :member,
              session: as_user(name).with_login(joined),
            }
          }
        }
        1 => for _, account in accounts {
          _ = account.session.post("/walkers", json.object().put("name", name).finish())
        }
        2 => start(["OWNER_NAME={name}", "OWNER_PASSWORD=short"])
        else => {
          power_loss()
          restart_as(name)
          if is_new {
            for _, edit account in accounts {
              if account.standing is :owner { account.standing = :shut_out }
            }

            accounts[name] = Account { standing: :owner, session: log_in(name) }
          }
        }
      }

      for known, account in accounts {
        expect account.session.get("/board").status() == account.standing.status
        expect (try_login(known).status() == 200) == (account.standing is not :shut_out)
      }
    }
  })
}

test "whatever fails as an owner is added, just one of the two gets in" {
  with_server(() => {
    olga = log_in_owner()
    simulate(() => restart_as("petra"))
    is_added = try_login("petra").status() == 200
    expect olga.get("/board").status() == if is_added { 401 } else { 200 }
  })
}
