// A loop that has been given to a walker, and what they've reported of it.
import json { Json }
import ./loops { Drop, Loop, max_bag }
import ./pay { CentsPerFlyer }
import ./streets { Hand, MailboxNumber }

// A route is finished once every side has been reported. It's ended if its walker or the owner
// stops it sooner, and expired if nobody does.
pub type Status = open | finished | ended | expired

// How long a walker keeps their sides after their stated time is up.
const grace = 1h

// How long a walker can still report after that.
const time_to_report = 48h

// What happened at each of a drop's mailboxes. Those that were missed are still waiting.
pub data Report is Json {
  delivered: List<MailboxNumber>,
  locked: List<MailboxNumber>,
  missed: List<MailboxNumber>,
}

pub type Delivered = Int where 0 <= it <= max_bag

pub data Route {
  walker: Text,
  walk: Loop,
  cents_per_flyer: CentsPerFlyer,
  issued_at: Moment,
  status: Status = :open,
  reports: Map<Size, Report> = Map(),  // by the step's index
  delivered: Delivered = 0,
  mailing: Int = 1,  // The default is for routes that were saved before there were mailings.
}

pub fn Route.expires_at(self) -> Moment { @issued_at + 1m * @walk.outing.minutes + grace }
pub fn Route.deadline(self) -> Moment { @expires_at() + time_to_report }

// What it means to hold a side: the route is open, and has yet to report a step that serves it.
pub spec fn Route.holds(self, block: Str, hand: Hand) -> Bool {
  @status is :open and any index, step in @walk.steps {
    step.block == block and step.drop?.side == hand and not @reports.has(index)
  }
}

// Whether the route was given this side, whatever has become of it since.
pub spec fn Route.serves(self, block: Str, hand: Hand) -> Bool {
  any step in @walk.steps { step.block == block and step.drop?.side == hand }
}

pub spec fn Route.crosses(self, block: Str) -> Bool {
  @status is :open and any step in @walk.steps { step.block == block }
}

pub fn Route.is_fully_reported(self) -> Bool {
  every index, step in @walk.steps { step.drop is none or @reports.has(index) }
}

pub fn Route.reported_flyers(self) -> Int { @reports.values().sum(report => report.delivered.size) }

pub fn Route.keeps_reports_of(self, earlier: Route) -> Bool {
  claim if identical(@reports, earlier.reports) { result }

  every index, report in earlier.reports { @reports.get(index) == report }
}

// Whether `rule` holds of each report that `earlier` didn't have, given its step's index.
pub fn Route.all_reports_since(self, earlier: Route, rule: fn(Size, Report) -> Bool) -> Bool {
  claim if identical(@reports, earlier.reports) { result }

  every index, report in @reports { earlier.reports.has(index) or rule(index, report) }
}

// The sides that nobody else may be given, each as its block and hand.
pub fn Route.held_sides(self) -> List<(Text, Hand)> {
  claim every side: (Text, Hand) { result.has(side) == @holds(side.0, side.1) }
  claim result.is_empty() == (@status is not :open or @is_fully_reported())

  if @status is not :open { return [] }
  var sides = List<(Text, Hand)>()
  for index, step in @walk.steps {
    invariant sides.is_empty()
      == every done in 0..index { @walk.steps[done].drop is none or @reports.has(done) }

    if step.drop is some(drop) and not @reports.has(index) { sides.push((step.block, drop.side)) }
  }

  sides
}

pub spec fn Route.has_unreported(self, block: Str) -> Bool {
  any index, step in @walk.steps {
    step.block == block and step.drop is not none and not @reports.has(index)
  }
}

pub fn Route.unreported_blocks(self) -> List<Text> {
  claim every block: Text { result.has(block) == @has_unreported(block) }

  var blocks = List<Text>()
  for index, step in @walk.steps {
    if step.drop is not none and not @reports.has(index) { blocks.push(step.block) }
  }

  blocks
}

// Returns the index of the step that serves this side, and its drop.
pub fn Route.find_drop(self, block: Str, side: Hand) -> (Size, Drop)? {
  index = try @walk.steps.find_where(step => step.block == block and step.drop?.side == side)
  (index, try @walk.steps[index].drop)
}

pub fn Route.add_report(edit self, index: Size, take report: Report) {
  claim @delivered * @cents_per_flyer
    == old @delivered * @cents_per_flyer + (old report).delivered.size * @cents_per_flyer
  claim every block: Text, hand: Hand {
    if @holds(block, hand) { (old self).holds(block, hand) }
  }

  claim @status
    == if old @status is :open and @is_fully_reported() { Status.finished } else { old @status }

  @delivered += report.delivered.size
  @reports[index] = report
  if @status is :open and @held_sides().is_empty() { @status = :finished }
}
