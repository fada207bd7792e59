// Compares the planner with an exhaustive search, on maps that are small enough for one.
import random
import /src/loops { Loop, Outing, Pace }
import /src/streets { Block, Hand }
import ./planner { plan }
import ./sketches { block }

type Number = Int where 0 <= it <= 4
type Length = Int where 1 <= it <= 300
type Few = Int where 0 <= it <= 12
data Sketch { from: Number, to: Number, metres: Length, left: Few, right: Few, held: Hand? = none }

const letters = "abcde"
const pace = Pace { seconds_per_km: 750, seconds_per_mailbox: 15 }

fn blocks_of(sketches: [Sketch]) -> List<(Text, Block)> {
  List.filled_by(sketches.size, i => {
    Sketch { from, to, metres, left, right, .. } = sketches[i]
    block("{letters[from..from + 1]}{letters[to..to + 1]}{i}", metres, left, right)
  })
}

// The length of the shortest walk from corner a and back that goes along each block at least as
// many times as `needed` says. It tries every walk, shortest first.
fn shortest_walk(sketches: [Sketch], needed: [Int]) -> Int? {
  var queue = Heap<(Int, Int, List<Int>)>(), seen = Set<(Int, List<Int>)>()
  queue.push((0, 0, copy needed), (a, b) => a.0 < b.0)
  while queue.pop((a, b) => a.0 < b.0) is some((metres, at, left)) {
    if at == 0 and left.all(times => times == 0) { return metres }
    if seen.has((at, left)) { continue }
    seen.add((at, left))
    for i, sketch in sketches {
      if at != sketch.from and at != sketch.to { continue }
      var rest = copy left
      if rest[i] > 0 { rest[i] -= 1 }
      next = if at == sketch.from { sketch.to } else { sketch.from }
      queue.push((metres + sketch.metres, next, rest), (a, b) => a.0 < b.0)
    }
  }

  none
}

fn has_free_side(sketch: Sketch) -> Bool {
  (sketch.left > 0 and sketch.held != :left) or (sketch.right > 0 and sketch.held != :right)
}

type ShortTime = Int where 1 <= it <= 40
type SmallBag = Int where 1 <= it <= 60

test "there's a loop whenever a mailbox is in reach, and it serves only free sides of real blocks" (
  drawn: List<Sketch>,
  minutes: ShortTime,
  bag: SmallBag,
) {
  sketches = drawn.first_items(8)
  blocks = blocks_of(sketches)
  var taken = Set<(Text, Hand)>(), is_in_reach = false
  for i, sketch in sketches {
    if sketch.held is some(hand) { taken.add((blocks[i].0, hand)) }
    just_this = List.filled_by(sketches.size, j => if j == i { 1 } else { 0 })
    metres = shortest_walk(sketches, just_this) else continue
    if has_free_side(sketch) and metres * 750 + 15_000 <= minutes * 60_000 { is_in_reach = true }
  }

  planned = plan(blocks, taken, Outing { start: "a", minutes, bag, pace })
  expect (planned is not none) == is_in_reach
  walk = planned else return
  expect walk.flyers() > 0
  for step in walk.steps {
    (_, real) =
      blocks.first_where(((id, _)) => id == step.block) else panic("there's no such block")
    expect [step.from, step.to].sorted() == ["{real.from}", "{real.to}"].sorted()
    expect step.metres == real.metres

    drop = step.drop else continue
    expect not taken.has((step.block, drop.side))
    taken.add((step.block, drop.side))
    expect Set.of(drop.mailboxes).size == drop.mailboxes.size
    expect drop.mailboxes.all(number => number <= real.side(drop.side).mailboxes.size)
  }
}

// The first four blocks join all five corners.
fn connected_sketches(edit rng: random.Rng) -> List<Sketch> {
  List.filled_by(7, i => Sketch {
    from: if i < 4 { i + 1 } else { rng.below(5) },
    to: rng.below(min(i + 1, 5)),
    metres: 40 + rng.below(200),
    left: rng.below(2) * (1 + rng.below(12)),
    right: rng.below(2) * (1 + rng.below(12)),
  })
}

test "with room for everything, a loop is close to the shortest that there is" {
  var rng = random.new(1), walked = 0, least = 0
  for _ in 0..200 {
    sketches = connected_sketches(edit rng)
    outing = Outing { start: "a", minutes: 720, bag: 5_000, pace }
    walk = plan(blocks_of(sketches), Set(), outing) else continue
    expect walk.flyers() == sketches.sum(sketch => sketch.left + sketch.right)

    needed = sketches.map(sketch => Int([sketch.left, sketch.right].count(count => count > 0)))
    best = shortest_walk(sketches, needed) else panic("the map is connected")
    expect 100 * walk.metres() <= 125 * best
    walked += walk.metres()
    least += best
  }

  expect least > 0 and 100 * walked <= 101 * least
}

test "a neighborhood with mailboxes on every side takes no empty walking" {
  var rng = random.new(2)
  for _ in 0..200 {
    sketches = connected_sketches(edit rng)
      .map(sketch => Sketch { ..sketch, left: 1 + rng.below(12), right: 1 + rng.below(12) })
    outing = Outing { start: "a", minutes: 720, bag: 5_000, pace }
    expect plan(blocks_of(sketches), Set(), outing)?.empty_metres() == 0
  }
}
