// A walk that has been checked against what its walker asked for.
import server/store
import ./streets { Block, Hand, MailboxNumber, MapId, Metres, max_mailboxes }

pub const max_bag = 5_000

pub type Minutes = Int where 1 <= it <= 720
pub type BagSize = Int where 1 <= it <= max_bag
pub type SecondsPerKm = Int where 1 <= it <= 3_600
pub type SecondsPerMailbox = Int where 0 <= it <= 600

pub data Pace { seconds_per_km: SecondsPerKm, seconds_per_mailbox: SecondsPerMailbox }

// In milliseconds, where it's exact.
pub fn Pace.time_for(self, metres: Int, flyers: Int) -> Int {
  metres * @seconds_per_km + flyers * @seconds_per_mailbox * 1_000
}

// What a loop has to fit.
pub data Outing { start: MapId, minutes: Minutes, bag: BagSize, pace: Pace }

// The mailboxes to serve on one side of a block. `side` is as the map has it, and `on_your` is as
// the walker sees it, which is the opposite if they walk the block backward.
pub data Drop { side: Hand, on_your: Hand, mailboxes: List<MailboxNumber> }
  where 1 <= mailboxes.size <= max_mailboxes

// One walk along a block, in either direction. With no drop, it's empty walking.
pub data Step {
  block: Text,
  street: Text,
  from: Text,
  to: Text,
  metres: Metres,
  drop: Drop? = none,
}

pub fn Step.flyers(self) -> Size {
  claim result == (@drop?.mailboxes.size else 0)

  if @drop is some(drop) { drop.mailboxes.size } else { 0 }
}

// Whether this step has a drop whose side and numbers still mean the same mailboxes of `block`.
// Both go by the block's `from` corner, so they don't once it has been turned around or moved.
pub fn Step.is_numbered_as(self, block: Block) -> Bool {
  drop = @drop else return false
  if drop.on_your == drop.side {
    @from == block.from and @to == block.to
  } else {
    @from == block.to and @to == block.from
  }
}

// Reports and the store's rules both rely on that test, so a slip in it would fool both. A step
// passes it when it's issued, and so by this, can't once the block has other corners.
claim every step: Step, planned: Block, later: Block {
  if step.is_numbered_as(planned) {
    step.is_numbered_as(later) == (later.from == planned.from and later.to == planned.to)
  }
}

pub type Loop { pub readonly outing: Outing, pub readonly steps: List<Step> }
  // It leaves from the walker's corner and returns there, with no gap on the way.
  claim @steps.size > 0
    and @steps[0].from == @outing.start
    and @steps[@steps.size - 1].to == @outing.start
  claim every i in 1..@steps.size { @steps[i - 1].to == @steps[i].from }

  // It fits the walker's bag and time.
  claim @steps.sum(step => step.flyers()) <= @outing.bag
  claim @steps.sum(step => step.metres) * @outing.pace.seconds_per_km
      + @steps.sum(step => step.flyers()) * @outing.pace.seconds_per_mailbox * 1_000
    <= @outing.minutes * 60_000

pub Loop is store.Row

// This is the only way to make a Loop, so the planner's own steps need no proof.
pub fn Loop.checked(outing: Outing, take steps: List<Step>) -> Loop? {
  claim if result is some(walk) { walk.outing == outing and walk.steps == old steps }

  if steps.is_empty() or steps[0].from != outing.start { return none }
  if steps[steps.size - 1].to != outing.start { return none }
  for i in 1..steps.size {
    if steps[i - 1].to != steps[i].from { return none }
  }

  (metres, flyers) = (steps.sum(step => step.metres), steps.sum(step => step.flyers()))
  if flyers > outing.bag { return none }
  if outing.pace.time_for(metres, flyers) > outing.minutes * 60_000 { return none }
  Loop { outing, steps }
}

pub spec fn Loop.is_round_trip_from(self, corner: Str) -> Bool {
  @steps.size > 0
    and @steps[0].from == corner
    and @steps[@steps.size - 1].to == corner
    and every i in 1..@steps.size { @steps[i - 1].to == @steps[i].from }
}

pub fn Loop.flyers(self) -> Size { @steps.sum(step => step.flyers()) }
pub fn Loop.metres(self) -> Int { @steps.sum(step => step.metres) }

pub fn Loop.empty_metres(self) -> Int {
  @steps.sum(step => if step.drop is none { step.metres } else { 0 })
}

// Rounded up.
pub fn Loop.minutes(self) -> Int { @outing.pace.time_for(@metres(), @flyers()).ceil_div(60_000) }
