// A slow, plain board, written from SPEC.md, README.md and NOTES.md, for runs.tests to compare the
// server with. It imports none of the server's code. Each change returns "ok", or the code of its
// refusal.
import json { Json }

pub type Mark = waiting | delivered | locked
pub type Hand = left | right
pub type Status = open | finished | ended | expired

pub data Survey is Json { street: Text, from: Text, to: Text, metres: Int, left: Int, right: Int }
pub data Terms is Json { cents_per_flyer: Int, seconds_per_km: Int, seconds_per_mailbox: Int }

pub data Offer is Json {
  cents_per_flyer: Int,
  seconds_per_km: Int? = none,
  seconds_per_mailbox: Int? = none,
}

pub data Asking is Json { corner: Text, minutes: Int, bag: Int }

pub data ReportForm is Json {
  block: Text,
  side: Hand,
  locked: List<Int> = [],
  missed: List<Int> = [],
}

pub data NextMailing is Json { name: Text, blocks: List<Text>? = none, new_flyer: Bool = false }

pub data Step is Json {
  block: Text,
  from: Text,
  to: Text,
  metres: Int,
  side: Hand?,
  mailboxes: List<Int> = [],
}

pub data Mailbox { block: Text, side: Hand, number: Int, mark: Mark = :waiting }

// A side that a route was given. `ends` are its block's corners at the time.
pub data Task {
  block: Text,
  side: Hand,
  numbers: List<Int>,
  ends: (Text, Text),
  is_done: Bool = false,
}

pub data Route {
  id: Text,
  walker: Int,
  rate: Int,
  expires: Moment,
  blocks: List<Text>,
  tasks: List<Task>,
  mailing: Int,
  has_old_flyer: Bool = false,
  status: Status = :open,
  delivered: Int = 0,
}

pub data Account {
  is_hired: Bool = true,
  issued: Int = 0,
  delivered: Int = 0,
  returned: Int = 0,
  lost: Int = 0,
  findable: Int = 0,  // the lost flyers that are of the current print
  earned: Int = 0,
  paid: Int = 0,
}

pub fn Account.carried(self) -> Int { @issued - @delivered - @returned - @lost }

// A copy of the whole map, and of the mailing's mailboxes.
pub data ClosedMailing { blocks: Map<Text, Survey>, mailboxes: List<Mailbox> }

pub data Board {
  accounts: List<Account>,
  terms: Terms = Terms { cents_per_flyer: 0, seconds_per_km: 800, seconds_per_mailbox: 20 },
  received: Int = 0,
  blocks: Map<Text, Survey> = Map(),
  mailboxes: List<Mailbox> = [],
  routes: List<Route> = [],
  scrapped: Int = 0,
  listed: List<Text>? = none,
  closed: List<ClosedMailing> = [],
}

pub fn Board.on_hand(self) -> Int {
  @received - @scrapped - @accounts.sum(account => account.issued - account.returned)
}

pub fn Board.mailing(self) -> Int { @closed.size + 1 }
pub fn Board.is_in_mailing(self, block: Str) -> Bool { @listed?.has(block) else true }

pub fn Board.mailboxes_of(self, mailing: Int) -> List<Mailbox> {
  @closed.get(mailing - 1)?.mailboxes else @mailboxes.filter(box => @is_in_mailing(box.block))
}

pub fn Board.start_mailing(edit self, next: NextMailing) -> Text {
  if next.blocks is some(ids) and ids.any(id => not @blocks.has(id)) { return "no_such_block" }
  if @routes.any(route => route.status is :open) { return "route_open" }
  if next.new_flyer {
    if @accounts.any(account => account.carried() > 0) { return "still_carried" }
    @scrapped += @on_hand()
    for edit route in @routes { route.has_old_flyer = true }
    for edit account in @accounts { account.findable = 0 }
  }

  @closed.push(ClosedMailing { blocks: @blocks, mailboxes: @mailboxes_of(@mailing()) })
  for edit box in @mailboxes { box.mark = :waiting }
  @listed = next.blocks
  "ok"
}

pub fn Board.numbers(self, block: Str, side: Hand, mark: Mark) -> List<Int> {
  @mailboxes
    .filter(box => box.block == block and box.side == side and box.mark == mark)
    .map(box => box.number)
    .sorted()
}

pub fn Board.is_held(self, block: Str, side: Hand) -> Bool {
  @routes.any(route => {
    route.status is :open
      and route.tasks.any(task => task.block == block and task.side == side and not task.is_done)
  })
}

fn Board.is_walked(self, block: Str) -> Bool {
  @routes.any(route => route.status is :open and route.blocks.has(block))
}

fn Survey.size(self, side: Hand) -> Int {
  if side is :left { @left } else { @right }
}

pub fn Board.put_block(edit self, id: Str, survey: Survey) -> Text {
  is_moved = @blocks.get(id) is some(known) and (known.from != survey.from or known.to != survey.to)
  if survey.from == survey.to and (is_moved or not @blocks.has(id)) { return "same_corner" }
  if @is_walked(id) { return "in_use" }
  for box in @mailboxes {
    if box.block != id or box.mark is :waiting { continue }
    if is_moved or box.mark is :delivered and box.number > survey.size(box.side) {
      return "already_visited"
    }
  }

  @save_block(id, survey)
  "ok"
}

pub fn Board.save_block(edit self, id: Str, survey: Survey) {
  @mailboxes.retain(box => box.block != id or box.number <= survey.size(box.side))
  for side in Hand.all {
    had = @mailboxes.count(box => box.block == id and box.side == side)
    for number in had + 1..=survey.size(side) {
      @mailboxes.push(Mailbox { block: id, side, number })
    }
  }

  @blocks[id] = survey
}

pub fn Board.remove_block(edit self, id: Str) -> Text {
  if not @blocks.has(id) { return "not_found" }
  if @is_walked(id) { return "in_use" }
  if @mailboxes.any(box => box.block == id and box.mark is :delivered) { return "already_visited" }
  @mailboxes.retain(box => box.block != id)
  _ = @blocks.swap_remove(id)
  "ok"
}

pub fn Board.retry(edit self, id: Str) -> Text {
  if not @blocks.has(id) { return "not_found" }
  for edit box in @mailboxes {
    if box.block == id and box.mark is :locked { box.mark = :waiting }
  }

  "ok"
}

// The model doesn't plan. It says whether there has to be a route, and `take_route` judges that.
pub fn Board.answer_to(self, walker: Int, asking: Asking) -> Text {
  if not @accounts[walker].is_hired { return "not_hired" }
  if @routes.any(route => route.walker == walker and route.status is :open) { return "route_open" }
  if @accounts[walker].carried() + @on_hand() == 0 { return "out_of_flyers" }

  away = @metres_from(asking.corner)
  for box in @mailboxes_of(@mailing()) {
    if box.mark is not :waiting or @is_held(box.block, box.side) { continue }
    block = @blocks.get(box.block) else panic("a mailbox is on a block")
    metres =
      (away.get(block.from) else continue) + block.metres + (away.get(block.to) else continue)
    if @has_time(metres, 1, asking.minutes) { return "ok" }
  }

  "no_work"
}

fn Board.metres_from(self, corner: Str) -> Map<Text, Int> {
  var away = Map<Text, Int>()
  away[corner] = 0
  for _ in 0..@blocks.size {
    for _, block in @blocks {
      for (near, far) in [(block.from, block.to), (block.to, block.from)] {
        metres = (away.get(near) else continue) + block.metres
        away[far] = min(metres, away.get(far) else metres)
      }
    }
  }

  away
}

fn Board.has_time(self, metres: Int, flyers: Int, minutes: Int) -> Bool {
  1ms * metres * @terms.seconds_per_km + 1s * flyers * @terms.seconds_per_mailbox <= 1m * minutes
}

pub fn Board.take_route(
  edit self,
  id: Str,
  walker: Int,
  asking: Asking,
  steps: [Step],
  now: Moment,
) {
  var at = asking.corner, tasks = List<Task>()
  for step in steps {
    block = @blocks.get(step.block) else panic("a step isn't on the map")
    expect step.from == at and step.metres == block.metres
    expect [step.from, step.to].sorted() == [block.from, block.to].sorted()
    at = step.to

    side = step.side else continue
    expect not @is_held(step.block, side)
    expect not tasks.any(task => task.block == step.block and task.side == side)
    waiting = @numbers(step.block, side, :waiting)
    expect step.mailboxes.sorted() == waiting.filter(number => step.mailboxes.has(number))
    tasks.push(Task {
      block: step.block,
      side,
      numbers: step.mailboxes,
      ends: (block.from, block.to),
    })
  }

  flyers = tasks.sum(task => task.numbers.size)
  expect at == asking.corner
  expect 1 <= flyers <= min(asking.bag, @accounts[walker].carried() + @on_hand())
  expect @has_time(steps.sum(step => step.metres), flyers, asking.minutes)

  top_up = max(flyers - @accounts[walker].carried(), 0)
  @accounts[walker].issued += top_up
  expires = now + 1m * asking.minutes + 1h
  blocks = steps.map(step => step.block)
  @routes.push(Route {
    id,
    walker,
    rate: @terms.cents_per_flyer,
    expires,
    blocks,
    tasks,
    mailing: @mailing(),
  })
}

// How a route was closed makes no difference to whether its work counts.
pub fn Board.report(edit self, index: Int, form: ReportForm, is_owner: Bool, now: Moment) -> Text {
  route = @routes[index]
  if not is_owner and not @accounts[route.walker].is_hired { return "not_hired" }
  at = route.tasks.find_where(task => task.block == form.block and task.side == form.side)
    else return "not_on_route"
  task = route.tasks[at]
  if task.is_done { return "already_reported" }
  if not is_owner and now - route.expires >= 48h { return "too_late" }
  if route.has_old_flyer { return "old_flyer" }
  if not is_owner and @was_given_again(index, task) { return "rerouted" }

  visited = task.numbers.filter(number => not form.missed.has(number))
  if route.status is not :open and @has_moved_on(route.mailing, task, visited) { return "rerouted" }
  flyers = visited.count(number => not form.locked.has(number))
  in_bag = @accounts[route.walker].carried()
  if flyers > in_bag + (if is_owner { @on_hand() } else { 0 }) { return "not_carried" }
  @accounts[route.walker].issued += max(flyers - in_bag, 0)

  is_current = route.mailing == @mailing()
  edit mailboxes = if is_current { @mailboxes } else { @closed[route.mailing - 1].mailboxes }
  for edit box in mailboxes {
    if box.block != form.block or box.side != form.side or not visited.has(box.number) { continue }

    expect box.mark is :waiting
    box.mark = if form.locked.has(box.number) { :locked } else { :delivered }
  }

  @accounts[route.walker].delivered += flyers
  @accounts[route.walker].earned += flyers * route.rate
  edit reported = @routes[index]
  reported.delivered += flyers
  reported.tasks[at].is_done = true
  if reported.status is :open and reported.tasks.all(each => each.is_done) {
    reported.status = :finished
  }

  "ok"
}

fn Board.was_given_again(self, index: Int, task: Task) -> Bool {
  @routes[index + 1..].any(later => {
    later.mailing == @routes[index].mailing
      and later.tasks.any(each => each.block == task.block and each.side == task.side)
  })
}

fn Board.has_moved_on(self, mailing: Int, task: Task, visited: [Int]) -> Bool {
  blocks = @closed.get(mailing - 1)?.blocks else @blocks
  block = blocks.get(task.block) else return true
  mailboxes = @mailboxes_of(mailing)
  (block.from, block.to) != task.ends
    or mailing == @mailing() and @is_held(task.block, task.side)
    or visited.any(number => not mailboxes.has(Mailbox {
      block: task.block,
      side: task.side,
      number,
      mark: :waiting,
    }))
}

pub fn Board.end(edit self, index: Int) -> Text {
  if @routes[index].status is not :open { return "route_closed" }
  @routes[index].status = :ended
  "ok"
}

pub fn Board.expire(edit self, now: Moment) {
  for edit route in @routes {
    if route.status is :open and now >= route.expires { route.status = :expired }
  }
}

pub fn Board.dismiss(edit self, walker: Int) {
  @accounts[walker].is_hired = false
  for edit route in @routes {
    if route.status is :open and route.walker == walker { route.status = :ended }
  }
}

pub fn Board.set_terms(edit self, offer: Offer) -> Text {
  @terms.cents_per_flyer = offer.cents_per_flyer
  if offer.seconds_per_km is some(seconds) { @terms.seconds_per_km = seconds }
  if offer.seconds_per_mailbox is some(seconds) { @terms.seconds_per_mailbox = seconds }
  "ok"
}

pub fn Board.add_stock(edit self, flyers: Int) -> Text {
  if @on_hand() + flyers < 0 { return "not_in_stock" }
  @received += flyers
  "ok"
}

pub fn Board.lose(edit self, walker: Int, flyers: Int) -> Text {
  if flyers > @accounts[walker].carried() { return "not_carried" }
  @accounts[walker].lost += flyers
  @accounts[walker].findable += flyers
  "ok"
}

pub fn Board.find(edit self, walker: Int, flyers: Int) -> Text {
  if flyers > @accounts[walker].lost { return "not_lost" }
  if flyers > @accounts[walker].findable { return "old_flyer" }
  @accounts[walker].lost -= flyers
  @accounts[walker].findable -= flyers
  "ok"
}

pub fn Board.hand_back(edit self, walker: Int, flyers: Int) -> Text {
  if flyers > @accounts[walker].carried() { return "not_carried" }
  @accounts[walker].returned += flyers
  "ok"
}

pub fn Board.pay(edit self, walker: Int, cents: Int) -> Text {
  if @accounts[walker].paid + cents > @accounts[walker].earned { return "not_owed" }
  @accounts[walker].paid += cents
  "ok"
}
