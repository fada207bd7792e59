// Runs the built server, for what a simulation can't show: real sockets and files, and speed. It
// enters the largest map, has a crowd of walkers work at once, and checks the board against what
// they did, before and after a kill. Then it runs one mailing after another.
import exec
import json { Json }
import tasks
import web
import ./driver {
  ReportForm, Route, Step, Survey, enter, hire, longest_name, map_id, put, quota, start,
  up_to_quota,
}

data Account is Json { id: Text, name: Text }
data Flyers { issued: Int, delivered: Int, carried: Int }
data Cents { earned: Int }
data Board is Json { flyers: Flyers, cents: Cents }
data Mailboxes { total: Int, delivered: Int, locked: Int, waiting: Int }
data Mailing is Json { number: Int, mailboxes: Mailboxes, cents_earned: Int }
data Mailings is Json { items: List<Mailing> }

const width = 50
const center = width * width / 2 + width / 2

// At this pace, the time doesn't limit a route.
const fastest_terms = `{"cents_per_flyer":10,"seconds_per_km":1,"seconds_per_mailbox":0}`

// A grid whose rows wrap around. Half of the corners have no blocks.
fn enter_map(owner: web.Client, mailboxes: concurrent fn(Int) -> (Int, Int)) {
  up_to_quota(number => {
    from = number / 2
    to = if number % 2 == 0 { from + 1 } else { from + width }
    (left, right) = mailboxes(number)
    metres = 60 + number * 37 % 80
    survey = Survey {
      street: longest_name,
      from: map_id(from),
      to: map_id(to),
      metres,
      left,
      right,
    }

    put(owner, "/blocks/{map_id(number)}", json.encode(survey))
  })
}

fn ask(walker: web.Client, minutes: Int, bag: Int) -> Route {
  corner = map_id(center)
  asking = json.object().put("corner", corner).put("minutes", minutes).put("bag", bag).finish()
  route = walker.post_json<Route>("/routes", asking)
  if route.minutes > minutes or route.flyers > bag { panic("the route is too big") }

  var at = corner
  for step in route.steps {
    if step.from != at { panic("the route has a gap") }
    at = step.to
  }

  if at != corner { panic("the route doesn't come back") }
  route
}

fn end(walker: web.Client, route: Route) { _ = walker.post("/routes/{route.id}/end", :json("\{}")) }

fn time_longest_route(walker: web.Client, map_name: Literal) {
  began = Clock.monotonic()
  route = ask(walker, 720, 5_000)
  Console.print(
    "{map_name}: {route.steps.size} steps, {route.flyers} flyers, {Clock.monotonic() - began}"
  )
  end(walker, route)
}

// Returns the mailboxes that were served.
fn report(walker: web.Client, route: Route, step: Step) -> List<Text> {
  side = step.side else return []
  _ = walker.post("/routes/{route.id}/reports", :json(json.encode(ReportForm {
    block: step.block,
    side,
  })))

  step.mailboxes.map(number => "{step.block} {side} {number}")
}

// The store's rules compare a report with its side mailbox by mailbox, so the largest side is the
// most work for them.
fn time_largest_reports(walker: web.Client, is_late: Bool) -> List<Text> {
  route = ask(walker, 720, 5_000)
  if is_late { end(walker, route) }
  began = Clock.monotonic()
  var served = List<Text>()
  for step in route.steps { served.append(report(walker, route, step)) }
  Console.print("reporting {served.size} mailboxes of towers: {Clock.monotonic() - began}")
  served
}

// Takes three routes, and gives each one up before its last side. Returns the mailboxes served.
fn work(walker: web.Client) -> List<Text> {
  var served = List<Text>()
  for _ in 0..3 {
    route = ask(walker, 120, 150)
    drops = route.steps.filter(step => step.side is not none)
    for step in drops[..drops.size - 1] { served.append(report(walker, route, step)) }
    end(walker, route)
  }

  served
}

// `check_board` fails if any of these stay lost.
fn lose_and_find(walker: web.Client, flyers: Int) {
  id = walker.get_json<Account>("/me").id
  form = json.object().put("flyers", flyers).finish()
  _ = walker.post("/walkers/{id}/losses", :json(form))
  _ = walker.post("/walkers/{id}/finds", :json(form))
}

// Scenes don't use real hashes, so this does.
fn use_longest_passwords(owner: web.Client, walker: web.Client) {
  Account { id, name } = walker.get_json<Account>("/me")
  (given, chosen) = ("ab".repeat(2_048), "cd".repeat(2_048))
  _ = owner.post("/walkers/{id}/password", :json(json.object().put("password", given).finish()))
  change = json.object().put("old_password", given).put("new_password", chosen).finish()
  _ = enter("/login", name, given).post("/password", :json(change))
  _ = enter("/login", name, chosen)
}

fn check_board(owner: web.Client, served: [Text]) {
  Board { flyers, cents } = owner.get_json<Board>("/board")
  if Set.of(served).size != served.size { panic("a mailbox got two flyers") }
  if flyers.delivered != served.size or cents.earned != 10 * served.size {
    panic("work was miscounted")
  }

  if flyers.issued != flyers.delivered + flyers.carried { panic("flyers are missing") }
}

// Starts a mailing that lists every block, and twenty with no list.
fn time_starts(owner: web.Client) {
  listing =
    json.object().put("name", "Listed").put("blocks", List.filled_by(quota, map_id)).finish()
  began = Clock.monotonic()
  for number in 2..=22 {
    started =
      owner.post_json<Mailing>("/mailings", if number == 2 { listing } else { `{"name":"All"}` })
    if started.number != number or started.mailboxes.waiting != 10_000_000 {
      panic("the mailing didn't start afresh")
    }
  }

  Console.print("starting 21 mailings: {Clock.monotonic() - began}")
}

fn checked_mailings(owner: web.Client, served: [Text]) -> List<Mailing> {
  mailings = owner.get_json<Mailings>("/mailings").items
  if mailings.size != 22 or mailings[21].mailboxes.delivered != served.size {
    panic("the first mailing's work was lost")
  }

  mailings
}

// A start saves each visited block twice, so it does the most when every block has had a visit.
fn time_largest_start(owner: web.Client, walkers: [web.Client]) {
  enter_map(owner, _ => (1, 0))
  var visited = 0, turn = 0
  while visited < quota {
    walker = walkers[turn % walkers.size]
    route = ask(walker, 720, 50)
    end(walker, route)  // Late reports are quicker, since there are no holds to index.
    _ = tasks.map(route.steps, step => report(walker, route, step))
    visited += route.flyers
    turn += 1
  }

  enter_map(owner, _ => (1_000, 1_000))
  began = Clock.monotonic()
  _ = owner.post("/mailings", :json(`{"name":"Again"}`))
  Console.print("closing a mailing that visited every block: {Clock.monotonic() - began}")
}

fn main() {
  var server = start()
  owner = enter("/login", "olga", "olga password")
  walkers = List.filled_by(8, number => hire(owner, "walker{number}"))
  _ = owner.post("/stock", :json(`{"flyers":1000000}`))
  up_to_quota(number => put(owner, "/corners/{map_id(number)}", `{"name":"A corner"}`))

  // Scattered mailboxes are the most work to plan.
  put(owner, "/terms", fastest_terms)
  enter_map(owner, number => (if number % 13 == 0 { 1 } else { 0 }, 0))
  time_longest_route(walkers[0], "scattered")
  enter_map(owner, _ => (1_000, 1_000))
  time_longest_route(walkers[0], "towers")
  enter_map(owner, number => (5 + number % 17, number % 23))
  time_longest_route(walkers[0], "houses")

  put(owner, "/terms", `{"cents_per_flyer":10}`)
  var served = tasks.map(walkers, walker => work(walker)).flat_map(mailboxes => mailboxes)
  if served.is_empty() { panic("nothing was delivered") }
  check_board(owner, served)

  put(owner, "/terms", fastest_terms)
  enter_map(owner, _ => (1_000, 1_000))
  for is_late in [false, true] { served.append(time_largest_reports(walkers[0], is_late)) }
  use_longest_passwords(owner, walkers[0])

  _ = exec.stop(server, :kill, 0s)
  server = start()
  check_board(owner, served)

  late = ask(walkers[1], 720, 5_000)
  end(walkers[1], late)
  lose_and_find(walkers[1], late.flyers)
  time_starts(owner)
  for step in late.steps { served.append(report(walkers[1], late, step)) }
  mailings = checked_mailings(owner, served)

  _ = exec.stop(server, :kill, 0s)
  server = start()
  check_board(owner, served)
  if checked_mailings(owner, served) != mailings { panic("a mailing's totals changed") }
  time_longest_route(walkers[1], "mailing 22")
  time_largest_start(owner, walkers[1..])  // The first one's session ended with their password.
  if exec.stop(server, :term, 10s) is not :exited(0) { panic("the server didn't stop cleanly") }
}
