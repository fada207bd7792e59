import ./streets { Survey }

// A block takes a minute, and so do two mailboxes.
const pace = Pace { seconds_per_km: 600, seconds_per_mailbox: 30 }
const outing = Outing { start: "a", minutes: 3, bag: 2, pace }

fn along(block: Str) -> Step {
  Step { block, street: "Mill Lane", from: block[..1], to: block[1..], metres: 100 }
}

fn there_and_back() -> List<Step> {
  [
    Step { ..along("ab"), drop: Drop { side: :left, on_your: :left, mailboxes: [1, 2] } },
    along("ba"),
  ]
}

test "a loop may use all of the bag and the time" {
  walk = Loop.checked(outing, there_and_back()) else panic("it fits")
  expect (walk.flyers(), walk.metres(), walk.empty_metres(), walk.minutes()) == (2, 200, 100, 3)
}

test "a loop may not need one more flyer or a moment more time" {
  expect Loop.checked(Outing { ..outing, bag: 1 }, there_and_back()) is none
  slower = Pace { ..pace, seconds_per_km: 601 }
  expect Loop.checked(Outing { ..outing, pace: slower }, there_and_back()) is none
}

test "a loop starts and ends at the walker's corner, and has no gap" {
  expect Loop.checked(outing, []) is none
  expect Loop.checked(outing, [along("ab")]) is none
  expect Loop.checked(outing, [along("ba")]) is none
  expect Loop.checked(outing, [along("ab"), along("ca")]) is none
  expect Loop.checked(outing, [along("aa")]) is not none
}

test "a step's numbers hold for its block only the way around that it was planned" {
  (side, on_your) = (each(Hand.all), each(Hand.all))
  step = Step { ..along("ab"), drop: Drop { side, on_your, mailboxes: [1] } }
  (from, to) = (each("a", "b", "c"), each("a", "b", "c"))
  block = Block(Survey { street: "New Lane", from, to, metres: 7, left: 1, right: 1 })
  planned_as = if side == on_your { "ab" } else { "ba" }
  expect step.is_numbered_as(block) == ("{from}{to}" == planned_as)
}
