import /src/loops { BagSize, Minutes, Pace }
import ./sketches { block }

// 100 metres take a minute, and so do ten mailboxes.
const pace = Pace { seconds_per_km: 600, seconds_per_mailbox: 6 }

fn outing_of(minutes: Minutes, bag: BagSize) -> Outing { Outing { start: "a", minutes, bag, pace } }

fn loop_over(blocks: [(Text, Block)], minutes: Minutes, bag: BagSize) -> Loop {
  plan(blocks, Set(), outing_of(minutes, bag)) else panic("there's no loop")
}

fn drops(walk: Loop) -> List<Drop> { walk.steps.filter_map(step => step.drop) }

test "a street is walked up one side and down the other" {
  walk = loop_over([block("ab", 100, 5, 5), block("bc", 100, 5, 5)], 60, 100)
  expect (walk.flyers(), walk.empty_metres()) == (20, 0)
}

test "a ring with mailboxes on one side is walked once, however its blocks were entered" {
  ring = [
    block("ab", 100, 5, 0),
    block("cb", 100, 5, 0),
    block("cd", 100, 0, 5),
    block("ad", 100, 5, 0),
  ]
  walk = loop_over(ring, 60, 100)
  expect (walk.flyers(), walk.metres()) == (20, 400)
}

test "a crescent and two blocks between the same corners are all served" {
  walk = loop_over([block("aa", 80, 3, 0), block("ab", 50, 3, 0), block("ab2", 90, 3, 0)], 60, 100)
  expect (walk.flyers(), walk.empty_metres()) == (9, 0)
}

test "a held side is walked past but not served" {
  blocks = [block("ab", 100, 5, 0), block("bc", 100, 5, 5)]
  walk = plan(blocks, Set.of<(Text, Hand)>([("ab", :left), ("bc", :right)]), outing_of(60, 100))
  expect walk?.steps.filter(step => step.drop is not none).map(step => step.block) == ["bc"]
}

test "a side that's too big for the bag or the time is split" {
  tower = [block("ab", 100, 400, 0)]
  expect drops(loop_over(tower, 60, 3))
    == [Drop { side: :left, on_your: :left, mailboxes: [1, 2, 3] }]
  expect loop_over(tower, 3, 100).flyers() == 10
}

test "a nearly full bag isn't topped up by splitting a side or by a long detour" {
  expect loop_over([block("ab", 100, 9, 0), block("bc", 100, 9, 0)], 60, 10).flyers() == 9
  far = [block("ab", 100, 9, 0), block("bc", 900, 0, 0), block("cd", 100, 1, 0)]
  expect loop_over(far, 60, 10).metres() == 200
  expect loop_over(far, 60, 20).flyers() == 9

  near = [block("ab", 100, 9, 0), block("bc", 50, 0, 0), block("cd", 50, 1, 0)]
  expect loop_over(near, 60, 10).flyers() == 9
  expect loop_over(near, 60, 20).flyers() == 10
}

test "a walker with room to spare isn't sent kilometres for one more mailbox" {
  street = block("ab", 100, 20, 20)
  farm = [street, block("ac", 3_000, 0, 0), block("cd", 50, 1, 0)]
  blocks = each<List<(Text, Block)>>(
    farm,
    farm + [block("ae", 2_000, 1, 0), block("bf", 2_000, 1, 0)],
    [street, block("bc", 3_000, 1, 0)],
  )

  walk = loop_over(blocks, 240, each(45, 100))
  expect (walk.flyers(), walk.empty_metres()) == (40, 0)

  // It's still given out once it's all that's left.
  expect loop_over(farm[1..], 240, 100).flyers() == 1
}

test "an hour isn't spent on a long lane with two mailboxes while a terrace is waiting" {
  (lane, terrace) = (block("ab", 2_900, 1, 1), block("ac", 100, 80, 80))
  blocks = each([lane, terrace], [terrace, lane])
  expect loop_over(blocks, 60, 200).flyers() == 160
  expect loop_over(blocks, 60, 50).flyers() == 50
}

test "there's no loop if no mailbox is in reach" {
  expect plan([], Set(), outing_of(60, 100)) is none
  expect plan([block("bc", 100, 5, 5)], Set(), outing_of(60, 100)) is none
  expect plan([block("ab", 100, 5, 5)], Set(), outing_of(2, 100)) is none
}

test "a block that's walked backward has its side and its mailboxes the other way around" {
  walk =
    loop_over([block("ba", 100, 3, 0), block("bc", 100, 1, 0), block("ca", 100, 1, 0)], 60, 100)
  for step in walk.steps {
    is_backward = step.from != step.block[..1]
    expect step.drop?.on_your == if is_backward { Hand.right } else { Hand.left }
    if step.block == "ba" {
      expect step.drop?.mailboxes.first() == if is_backward { 3 } else { 1 }
    }
  }
}

test "a route is chosen from the nearest 400 free sides" {
  far = List.filled_by(50, number => block("bb{number}", 1, 1, 1))
  near = List.filled_by(200, number => block("aa{number}", 1, 1, 1))
  walk = loop_over(far + near + [block("ab", 100, 0, 0)], 720, 5_000)
  expect walk.flyers() == 400 and walk.steps.all(step => step.block.starts_with("aa"))
}
