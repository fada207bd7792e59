// Compares the planner with an exhaustive search, on maps that are small enough for one.
import random
import /src/loops { Loop, Outing, Pace }
import /src/streets { Block, Hand }
import ./planner { plan }
import ./sketches { block }

// A map has up to five corners. The other two limits leave room for what `uneven_sketches` draws.
type Number = Int where 0 <= it <= 4
type Length = Int where 1 <= it <= 4_800
type Count = Int where 0 <= it <= 120

data Sketch {
  from: Number,
  to: Number,
  metres: Length,
  left: Count,
  right: Count,
  held: Hand? = none,
}

const letters = "abcde"
const pace = Pace { seconds_per_km: 750, seconds_per_mailbox: 15 }

// The searches work out times for themselves, since a slip in `Pace.time_for` would fool them too.
const ms_per_metre: Int = pace.seconds_per_km
const ms_per_flyer = 1_000 * pace.seconds_per_mailbox
const ms_per_minute = 60_000

fn ms_for(metres: Int, flyers: Int) -> Int { metres * ms_per_metre + flyers * ms_per_flyer }

// The most time and the largest bag that a walker can ask for.
const roomy = Outing { start: "a", minutes: 720, bag: 5_000, pace }

fn blocks_of(sketches: [Sketch]) -> List<(Text, Block)> {
  List.filled_by(sketches.size, i => {
    Sketch { from, to, metres, left, right, .. } = sketches[i]
    block("{letters[from..from + 1]}{letters[to..to + 1]}{i}", metres, left, right)
  })
}

// The length of the shortest walk from corner a and back that goes along each block at least as
// many times as `needed` says. It tries every walk, shortest first.
fn shortest_walk(sketches: [Sketch], needed: [Int]) -> Int? {
  var queue = Heap<(Int, Int, List<Int>)>(), seen = Set<(Int, List<Int>)>()
  queue.push((0, 0, copy needed), (a, b) => a.0 < b.0)
  while queue.pop((a, b) => a.0 < b.0) is some((metres, at, left)) {
    if at == 0 and left.all(times => times == 0) { return metres }
    if seen.has((at, left)) { continue }
    seen.add((at, left))
    for i, sketch in sketches {
      if at != sketch.from and at != sketch.to { continue }
      var rest = copy left
      if rest[i] > 0 { rest[i] -= 1 }
      next = if at == sketch.from { sketch.to } else { sketch.from }
      queue.push((metres + sketch.metres, next, rest), (a, b) => a.0 < b.0)
    }
  }

  none
}

fn has_free_side(sketch: Sketch) -> Bool {
  (sketch.left > 0 and sketch.held != :left) or (sketch.right > 0 and sketch.held != :right)
}

type ShortTime = Int where 1 <= it <= 40
type SmallBag = Int where 1 <= it <= 60

test "there's a loop whenever a mailbox is in reach, and it serves only free sides of real blocks" (
  drawn: List<Sketch>,
  minutes: ShortTime,
  bag: SmallBag,
) {
  sketches = drawn.first_items(8)  // The search grows fast with each block.
  blocks = blocks_of(sketches)
  var taken = Set<(Text, Hand)>(), is_in_reach = false
  for i, sketch in sketches {
    if sketch.held is some(hand) { taken.add((blocks[i].0, hand)) }
    just_this = List.filled_by(sketches.size, j => if j == i { 1 } else { 0 })
    metres = shortest_walk(sketches, just_this) else continue
    if has_free_side(sketch) and ms_for(metres, 1) <= minutes * ms_per_minute { is_in_reach = true }
  }

  planned = plan(blocks, taken, Outing { start: "a", minutes, bag, pace })
  expect (planned is not none) == is_in_reach
  walk = planned else return
  expect walk.flyers() > 0
  for step in walk.steps {
    (_, real) =
      blocks.first_where(((id, _)) => id == step.block) else panic("there's no such block")
    expect [step.from, step.to].sorted() == ["{real.from}", "{real.to}"].sorted()
    expect step.metres == real.metres

    drop = step.drop else continue
    expect not taken.has((step.block, drop.side))
    taken.add((step.block, drop.side))
    expect Set.of(drop.mailboxes).size == drop.mailboxes.size
    expect drop.mailboxes.all(number => number <= real.side(drop.side).mailboxes.size)
  }
}

// Seven blocks of 40 to 239 metres, where about half of the sides have 1 to 12 mailboxes. The first
// four blocks join all five corners.
fn connected_sketches(edit rng: random.Rng) -> List<Sketch> {
  List.filled_by(7, i => Sketch {
    from: if i < 4 { i + 1 } else { rng.below(5) },
    to: rng.below(min(i + 1, 5)),
    metres: 40 + rng.below(200),
    left: rng.below(2) * (1 + rng.below(12)),
    right: rng.below(2) * (1 + rng.below(12)),
  })
}

// Every side has 1 to 12 mailboxes.
fn fresh_sketches(edit rng: random.Rng) -> List<Sketch> {
  connected_sketches(edit rng)
    .map(sketch => Sketch { ..sketch, left: 1 + rng.below(12), right: 1 + rng.below(12) })
}

// A third of the blocks are terraces, and the rest are long lanes with hardly any mailboxes.
fn uneven_sketches(edit rng: random.Rng, lane_scale: Int = 5) -> List<Sketch> {
  connected_sketches(edit rng).map(sketch => if rng.below(3) == 0 {
    Sketch { ..sketch, left: 20 + rng.below(100), right: 20 + rng.below(100) }
  } else {
    Sketch { ..sketch, metres: lane_scale * sketch.metres, left: rng.below(3), right: rng.below(3) }
  })
}

// No loop is over 25% longer than the shortest, and together they're within 1%.
test "with room for everything, a loop is close to the shortest that there is" {
  var rng = random.new(1), walked = 0, least = 0
  for _ in 0..200 {
    sketches = connected_sketches(edit rng)
    walk = plan(blocks_of(sketches), Set(), roomy) else continue
    expect walk.flyers() == sketches.sum(sketch => sketch.left + sketch.right)

    needed = sketches.map(sketch => Int([sketch.left, sketch.right].count(count => count > 0)))
    best = shortest_walk(sketches, needed) else panic("the map is connected")
    expect 100 * walk.metres() <= 125 * best
    walked += walk.metres()
    least += best
  }

  expect least > 0 and 100 * walked <= 101 * least
}

test "a neighborhood with mailboxes on every side takes no empty walking" {
  var rng = random.new(2)
  for _ in 0..200 {
    sketches = fresh_sketches(edit rng)
    expect plan(blocks_of(sketches), Set(), roomy)?.empty_metres() == 0
  }
}

// A set of sides, with the shortest loop that goes along them all. `fewest` is the flyers that it
// takes if it serves just one mailbox of its largest side. It may split no other, or one flyer for
// each side would count as no empty walking.
data Choice { metres: Int, empty_metres: Int, fewest: Int, most: Int }

// The shortest loop from corner a for each number of passes along each block, up to its number of
// sides that have mailboxes.
fn shortest_loops(sketches: [Sketch]) -> Map<List<Int>, Int> {
  var queue = Heap<(Int, Int, List<Int>)>()
  var seen = Set<(Int, List<Int>)>()
  var loops = Map<List<Int>, Int>()
  queue.push((0, 0, List.filled(sketches.size, 0)), (a, b) => a.0 < b.0)
  while queue.pop((a, b) => a.0 < b.0) is some((metres, at, served)) {
    if seen.has((at, served)) { continue }
    seen.add((at, served))
    if at == 0 { loops[served] = metres }
    for i, sketch in sketches {
      if at != sketch.from and at != sketch.to { continue }
      next = if at == sketch.from { sketch.to } else { sketch.from }
      queue.push((metres + sketch.metres, next, served), (a, b) => a.0 < b.0)
      if served[i] == sizes_of(sketch).size { continue }
      var more = copy served
      more[i] += 1
      queue.push((metres + sketch.metres, next, more), (a, b) => a.0 < b.0)
    }
  }

  loops
}

fn sizes_of(sketch: Sketch) -> List<Int> {
  [Int(sketch.left), Int(sketch.right)].filter(size => size > 0)
}

fn all_choices(sketches: [Sketch]) -> List<Choice> {
  loops = shortest_loops(sketches)
  var sides = List<(Int, Int)>()
  for i, sketch in sketches { sides.append(sizes_of(sketch).map(size => (Int(i), size))) }

  List.filled_by(1 << sides.size, bits => {
    var served = List.filled(sketches.size, 0), useful = 0, most = 0, largest = 1
    for bit, (i, size) in sides {
      if ((bits >> bit) & 1) == 0 { continue }
      served[i] += 1
      useful += sketches[i].metres
      most += size
      largest = max(largest, size)
    }

    metres = loops.get(served) else panic("the map is connected")
    Choice { metres, empty_metres: metres - useful, fewest: most - largest + 1, most }
  })
}

// The flyers that this choice delivers in the outing, which is 0 if it doesn't fit.
fn Choice.flyers_in(self, outing: Outing) -> Int {
  time_allows = (outing.minutes * ms_per_minute - @metres * ms_per_metre) / ms_per_flyer
  flyers = min(@most, min(outing.bag, time_allows))
  if flyers >= @fewest { flyers } else { 0 }
}

// A loop beside the best that fit its outing. `least_metres` and `least_empty` are among those that
// deliver as many flyers as it does, and may come from different ones.
data Score {
  map: Int,
  quarters: Int,
  flyers: Int,
  most_flyers: Int,
  metres: Int,
  least_metres: Int,
  empty: Int,
  least_empty: Int,
}

fn score(map: Int, quarters: Int, walk: Loop, choices: [Choice]) -> Score {
  rivals = choices.filter(choice => choice.flyers_in(walk.outing) >= walk.flyers())
  Score {
    map,
    quarters,
    flyers: walk.flyers(),
    most_flyers: rivals.map(choice => choice.flyers_in(walk.outing)).max()
      else panic("the search missed a loop"),
    metres: walk.metres(),
    least_metres: rivals.map(choice => choice.metres).min() else 0,
    empty: walk.empty_metres(),
    least_empty: rivals.map(choice => choice.empty_metres).min() else 0,
  }
}

// On a fresh map every side is waiting, and on a patchy one about half are.
type Streets = fresh | patchy | uneven
type Shortage = bag | time

// Plans 100 maps with room for a quarter, a half and three quarters of the work. That's 300
// outings, and each that gets a loop has a score.
fn scores_for(streets: Streets, shortage: Shortage) -> List<Score> {
  var rng = random.new(3), scores = List<Score>()
  for map in 0..100 {
    sketches = match streets {
      :fresh => fresh_sketches(edit rng)
      :patchy => connected_sketches(edit rng)
      :uneven => uneven_sketches(edit rng)
    }

    choices = all_choices(sketches)
    whole = choices[choices.size - 1]
    whole_minutes = ms_for(whole.metres, whole.most) / ms_per_minute
    for quarters in 1..=3 {
      outing = match shortage {
        :time => Outing { ..roomy, minutes: max(whole_minutes * quarters / 4, 1) }
        :bag => Outing { ..roomy, bag: max(whole.most * quarters / 4, 1) }
      }

      match plan(blocks_of(sketches), Set(), outing) {
        some(walk) => scores.push(score(map, quarters, walk, choices))
        none => expect choices.all(choice => choice.flyers_in(outing) == 0)
      }
    }
  }

  scores
}

// The planner is a heuristic, and the spec has no number for "little". So these are set just
// outside what it does today, and fail if it gets worse.
data Bounds {
  extra_empty: Int,   // in all, as a percentage of the metres walked
  extra_metres: Int,  // in all, as a percentage of the least
  flyers: Int,        // in all, as a percentage of the most
  worst_empty: Int,   // the extra empty metres of any one loop
  worst_flyers: Int,  // of any one loop, as a percentage of the most

  // The owner has accepted this very loop, though it's past `worst_empty`.
  accepted: Score? = none,
}

const fresh_bag_bounds = Bounds {
  extra_empty: 6,
  extra_metres: 32,
  flyers: 98,
  worst_empty: 320,
  worst_flyers: 80,
  accepted: Score {
    map: 50,
    quarters: 1,
    flyers: 25,
    most_flyers: 25,
    metres: 766,
    least_metres: 304,
    empty: 339,
    least_empty: 0,
  },
}

const fresh_time_bounds = Bounds {
  extra_empty: 3,
  extra_metres: 9,
  flyers: 93,
  worst_empty: 200,
  worst_flyers: 60,
  accepted: Score {
    map: 81,
    quarters: 1,
    flyers: 24,
    most_flyers: 27,
    metres: 546,
    least_metres: 500,
    empty: 202,
    least_empty: 0,
  },
}

fn Bounds.allows_empty_of(self, one: Score) -> Bool {
  one.least_empty <= one.empty <= one.least_empty + @worst_empty or one == @accepted
}

fn expect_within(scores: [Score], bounds: Bounds) {
  expect scores.size >= 290  // of 300 outings, since a few are too short to reach any mailbox
  for one in scores {
    expect bounds.allows_empty_of(one)
    expect 100 * one.flyers >= bounds.worst_flyers * one.most_flyers
  }

  metres = scores.sum(one => one.metres)
  expect 100 * scores.sum(one => one.empty - one.least_empty) <= bounds.extra_empty * metres
  expect 100 * metres <= (100 + bounds.extra_metres) * scores.sum(one => one.least_metres)
  expect 100 * scores.sum(one => one.flyers) >= bounds.flyers * scores.sum(one => one.most_flyers)
}

test "when the bag runs out first, loops stay within bounds of the best that there are" {
  set_time_limit(120s)
  expect_within(scores_for(:fresh, :bag), fresh_bag_bounds)
  expect_within(scores_for(:patchy, :bag), Bounds {
    extra_empty: 13,
    extra_metres: 17,
    flyers: 97,
    worst_empty: 450,
    worst_flyers: 80,
  })
}

test "when the time runs out first, loops stay within bounds of the best that there are" {
  set_time_limit(120s)
  expect_within(scores_for(:fresh, :time), fresh_time_bounds)
  expect_within(scores_for(:patchy, :time), Bounds {
    extra_empty: 7,
    extra_metres: 6,
    flyers: 93,
    worst_empty: 320,
    worst_flyers: 40,
  })
}

// This checks the bounds, and not the planner. Raising `worst_empty` to let one loop through would
// let every other get worse unnoticed, so such a loop goes in `accepted` instead. Here each loop is
// given as much empty walking as it may have, and then a metre more, which even an accepted one
// mustn't get away with. The limits are written out again so that raising one fails this test.
test "the bounds for fresh maps allow 320 extra empty metres, or 200 with short time, and no more" {
  set_time_limit(120s)
  (shortage, bounds, limit) =
    each((Shortage.bag, fresh_bag_bounds, 320), (Shortage.time, fresh_time_bounds, 200))
  for one in scores_for(:fresh, shortage) {
    expect bounds.allows_empty_of(Score { ..one, empty: one.least_empty + limit })
    expect not bounds.allows_empty_of(Score { ..one, empty: one.least_empty + limit + 1 })
  }
}

test "among terraces and lanes, a walker gets at least 45% of the flyers that they could deliver" {
  set_time_limit(120s)
  scores = scores_for(:uneven, each(Shortage.all))
  expect scores.size == 300
  expect scores.count(one => 100 * one.flyers < 45 * one.most_flyers) == 0
}

// Whether another loop delivers four fifths as many flyers, in less time than just the empty
// walking that it avoids.
fn is_stretched(walk: Loop, choices: [Choice]) -> Bool {
  choices.any(choice => {
    flyers = choice.flyers_in(walk.outing)
    5 * flyers >= 4 * walk.flyers()
      and ms_for(choice.metres, flyers) < (walk.empty_metres() - choice.empty_metres) * ms_per_metre
  })
}

test "the last fifth of a loop's flyers doesn't double it with empty walking" {
  set_time_limit(120s)
  var rng = random.new(4), stretched = 0
  for _ in 0..300 {
    sketches = uneven_sketches(edit rng, lane_scale: 20)
    choices = all_choices(sketches)
    for minutes in [60, 180, 720] {
      walk = plan(blocks_of(sketches), Set(), Outing { ..roomy, minutes }) else continue
      if is_stretched(walk, choices) { stretched += 1 }
    }
  }

  expect stretched == 0
}
