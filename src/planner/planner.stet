// Builds a walker's loop from the sides that are free.
import /src/loops { Drop, Loop, Outing, Step }
import /src/streets { Block, Hand }
import ./tour { Job, Pass, origin }
import ./town { Town, home }

// Only the nearest sides are considered, which keeps a loop compact and bounds the work.
const max_candidates = 400
const min_candidates = 40
const bags_to_choose_from = 4

// A free side that the walker has time to serve. `link` is its block's number.
data Candidate { link: Size, hand: Hand, waiting: Size, metres_away: Int }

// The loop may walk along `sides_to_avoid`, but doesn't serve them. Returns none only if there's no
// time to get to a single waiting mailbox and back.
pub fn plan(blocks: [(Text, Block)], sides_to_avoid: Set<(Text, Hand)>, outing: Outing) -> Loop? {
  claim if result is some(walk) { walk.outing == outing }
  claim if result is some(walk) {
    every step in walk.steps { keeps_off(step, sides_to_avoid) }
  }

  claim if result is some(walk) {
    every step in walk.steps {
      step.drop is none or any entry in blocks { entry.0 == step.block }
    }
  }

  town = Town(blocks, outing.start)
  candidates = nearest(free_sides(town, blocks, sides_to_avoid, outing), outing)
  if candidates.is_empty() { return none }

  (jobs, corners) = jobs_for(town, candidates)
  var steps = List<Step>(), at: Size = home
  for pass in tour.choose_passes(outing, jobs, town.distances(corners)) {
    Candidate { link, hand, .. } = candidates[pass.job]
    step = town.step(town.links[link], corners[pass.from])
    drop = drop_for(blocks[link].1, hand, step, pass.flyers)
    steps.append(town.way(at, corners[pass.from]))
    steps.push(Step { ..step, drop })
    at = corners[pass.to]
  }

  steps.append(town.way(at, home))
  Loop.checked(outing, steps) else panic("a tour stays within its outing")
}

pub spec fn keeps_off(step: Step, sides_to_avoid: Set<(Text, Hand)>) -> Bool {
  if step.drop is some(drop) { not sides_to_avoid.has((step.block, drop.side)) } else { true }
}

spec fn Candidate.is_free(self, town: Town, sides_to_avoid: Set<(Text, Hand)>) -> Bool {
  @link < town.links.size and not sides_to_avoid.has((town.links[@link].id, @hand))
}

fn free_sides(
  town: Town,
  blocks: [(Text, Block)],
  sides_to_avoid: Set<(Text, Hand)>,
  outing: Outing,
) -> List<Candidate> {
  claim every candidate in result { candidate.is_free(town, sides_to_avoid) }

  paths = town.paths_from_home()
  var found = List<Candidate>()
  for number, link in town.links {
    there = paths.cost(link.from) else continue
    back = paths.cost(link.to) else continue
    if outing.pace.time_for(there + link.metres + back, 1) > outing.minutes * 60_000 { continue }

    for hand in Hand.all {
      waiting = blocks[number].1.side(hand).count(:waiting)
      if waiting == 0 or sides_to_avoid.has((link.id, hand)) { continue }
      found.push(Candidate { link: number, hand, waiting, metres_away: min(there, back) })
    }
  }

  found
}

// The sort is stable, so the two sides of a block stay together.
fn nearest(take candidates: List<Candidate>, outing: Outing) -> List<Candidate> {
  claim every candidate in result { (old candidates).has(candidate) }

  candidates.sort_by(candidate => candidate.metres_away)
  var count = 0, flyers = 0
  for candidate in candidates.first_items(max_candidates) {
    if count >= min_candidates and flyers >= bags_to_choose_from * outing.bag { break }
    count += 1
    flyers += candidate.waiting
  }

  candidates.truncate(count)
  candidates
}

// Returns a job for each candidate, and the town's corner for each position that the jobs use.
fn jobs_for(town: Town, candidates: [Candidate]) -> (List<Job>, List<Size>) {
  var positions = Map<Size, Size>(), jobs = List<Job>()
  positions[home] = origin
  for index, candidate in candidates {
    link = town.links[candidate.link]
    from: Size = positions.get_or_insert(link.from, positions.size)
    to: Size = positions.get_or_insert(link.to, positions.size)
    jobs.push(Job { from, to, metres: link.metres, waiting: candidate.waiting })
    if index > 0 and candidates[index - 1].link == candidate.link {
      jobs[index].twin = index - 1
      jobs[index - 1].twin = index
    }
  }

  (jobs, positions.keys())
}

// The first waiting mailboxes that the walker comes to, in that order.
fn drop_for(block: Block, hand: Hand, step: Step, flyers: Size) -> Drop {
  var mailboxes = block.side(hand).numbers(:waiting)
  is_backward = step.from != block.from
  if is_backward { mailboxes.reverse() }
  mailboxes.truncate(flyers)
  Drop { side: hand, on_your: if is_backward { hand.opposite() } else { hand }, mailboxes }
}
