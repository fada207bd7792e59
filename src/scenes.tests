// Helpers for the tests that run the real server on a simulated network, disk and clock.
import json
import time
import server/scenarios { Reply, TestClient, anonymous, as_user, start, wait }
import ./main

pub const owner_settings = ["OWNER_NAME=olga", "OWNER_PASSWORD=olga password"]

pub fn with_server(scene: fn()) { scenarios.run(main.main, settings: owner_settings, scene) }

pub fn restart_as(name: Str) {
  start(["OWNER_NAME={name}", "OWNER_PASSWORD={name} password"])
}

// Unless a test gives another, Ann's password is "ann password", and so on.
fn send_login(path: Str, name: Str, password: Str?) -> Reply {
  usual = "{name} password"
  anonymous()
    .post(path, json.object().put("name", name).put("password", password else usual).finish())
}

pub fn try_join(name: Str, password: Str? = none) -> Reply { send_login("/join", name, password) }
pub fn try_login(name: Str, password: Str? = none) -> Reply { send_login("/login", name, password) }

pub fn sign_up(name: Str) -> TestClient { as_user(name).with_login(try_join(name)) }
pub fn log_in(name: Str) -> TestClient { as_user(name).with_login(try_login(name)) }
pub fn log_in_owner() -> TestClient { log_in("olga") }

pub fn change_password(client: TestClient, old_password: Str, new_password: Str) -> Reply {
  form = json.object().put("old_password", old_password).put("new_password", new_password)
  client.post("/password", form.finish())
}

// A body such as {"flyers":5}.
pub fn amount(unit: Str, count: Int) -> Text { json.object().put(unit, count).finish() }

// A refusal's status and code, as in "409 in_use".
pub fn refusal(reply: Reply) -> Text { "{reply.status()} {reply.text_at("error")}" }

// Enters a block of 100 metres and its corners. Its id names those, so "ab" runs from a to b,
// unless it's turned around.
pub fn enter_block(
  owner: TestClient,
  id: Str,
  left: Int,
  right: Int,
  is_turned: Bool = false,
) -> Reply {
  (from, to) = if is_turned { (id[1..], id[..1]) } else { (id[..1], id[1..]) }
  for corner in [from, to] { _ = owner.put("/corners/{corner}", `{"name":"A corner"}`) }
  survey =
    json.object().put("street", "Mill Lane").put("from", from).put("to", to).put("metres", 100)
  owner.put("/blocks/{id}", survey.put("left", left).put("right", right).finish())
}

pub fn hired(owner: TestClient, name: Str) -> TestClient {
  walker = sign_up(name)
  expect owner.post("/walkers", json.object().put("name", name).finish()).status() == 200
  walker
}

pub fn account_path(walker: TestClient) -> Text { "/walkers/{walker.get("/me").text_at("id")}" }

// Enters these blocks, each as its id and its left and right mailboxes, along with the terms and
// 100 flyers. Returns the owner.
fn set_up_board(blocks: [(Str, Int, Int)], terms: Str = `{"cents_per_flyer":10}`) -> TestClient {
  owner = log_in_owner()
  for (id, left, right) in blocks { expect enter_block(owner, id, left, right).status() == 200 }
  expect owner.put("/terms", terms).status() == 200
  expect owner.post("/stock", amount("flyers", 100)).status() == 200
  owner
}

// Every side has five mailboxes. A block takes a minute, and so do ten mailboxes. Nobody is hired,
// so this returns just the owner.
pub fn even_board() -> TestClient {
  terms = `{"cents_per_flyer":10,"seconds_per_km":600,"seconds_per_mailbox":6}`
  set_up_board([("ab", 5, 5), ("bc", 5, 5)], terms)
}

// No two sides have the same number of mailboxes. Returns the owner, Ann and Bob.
pub fn uneven_board() -> (TestClient, TestClient, TestClient) {
  owner = set_up_board([("ab", 6, 4), ("bc", 3, 2)])
  (owner, hired(owner, "ann"), hired(owner, "bob"))
}

// Ann's open route has the whole map. Returns the owner, Ann and her route.
pub fn one_block_board() -> (TestClient, TestClient, Reply) {
  owner = set_up_board([("ab", 6, 4)])
  ann = hired(owner, "ann")
  route = ask_for_route(ann, minutes: 30)
  expect route.int_at("flyers") == 10
  (owner, ann, route)
}

pub fn ask_for_route(walker: TestClient, minutes: Int = 60, bag: Int = 50) -> Reply {
  walker.post(
    "/routes",
    json.object().put("corner", "a").put("minutes", minutes).put("bag", bag).finish(),
  )
}

pub fn try_end(client: TestClient, route: Reply) -> Reply {
  client.post("{route_path(route)}/end", "")
}

pub fn end_early(client: TestClient, route: Reply) { expect try_end(client, route).status() == 200 }

// Asks for a route of half an hour, and ends it with nothing reported.
pub fn ended_route(walker: TestClient, bag: Int = 50) -> Reply {
  route = ask_for_route(walker, minutes: 30, bag: bag)
  end_early(walker, route)
  route
}

// A form for `start_mailing`.
pub const new_flyer = `{"name":"Easter","new_flyer":true}`

pub fn start_mailing(owner: TestClient, form: Str = `{"name":"Easter"}`) -> Reply {
  owner.post("/mailings", form)
}

// The sides that a route serves, as in "ab left", sorted.
pub fn sides_of(route: Reply) -> List<Text> {
  var sides = List<Text>()
  for step in json.parse(route.body).at("steps").items() {
    if step.at("side").opt_text() is some(side) { sides.push("{step.at("block").text()} {side}") }
  }

  sides.sorted()
}

pub fn flyers_of(walker: TestClient) -> Text { walker.get("/me").json_at("flyers") }
pub fn carried(walker: TestClient) -> Int { walker.get("/me").int_at("flyers.carried") }
pub fn earned(walker: TestClient) -> Int { walker.get("/me").int_at("cents.earned") }
pub fn on_hand(owner: TestClient) -> Int { owner.get("/board").int_at("flyers.on_hand") }

pub fn route_path(route: Reply) -> Text { "/routes/{route.text_at("id")}" }

pub fn expiry_of(route: Reply) -> Moment {
  time.parse(route.text_at("expires_at")) else panic("it's a time")
}

// One `wait` can end a fraction of a millisecond early.
pub fn wait_until(moment: Moment) {
  while Clock.now() < moment { wait(max(moment - Clock.now(), 1ms)) }
}

// `side` is written as in "ab left".
pub fn report(
  client: TestClient,
  route: Reply,
  side: Str,
  locked: [Int] = [],
  missed: [Int] = [],
) -> Reply {
  form = json.object().put("block", side[..2]).put("side", side[3..])
  client.post(
    "{route_path(route)}/reports",
    form.put("locked", locked).put("missed", missed).finish(),
  )
}
