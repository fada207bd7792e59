import ./sketches { block }

// Corners a, b and c get the numbers 0, 1 and 2.
fn triangle() -> Town {
  Town([block("ab", 100, 0, 0), block("cb", 50, 0, 0), block("ac", 200, 0, 0)], "a")
}

test "distances go by the shortest way" {
  expect triangle().distances([2, home]) == [[0, 150], [150, 0]]
}

test "a block can be walked in either direction" {
  expect triangle().way(home, 2) == [
    Step { block: "ab", street: "Mill Lane", from: "a", to: "b", metres: 100 },
    Step { block: "cb", street: "Mill Lane", from: "b", to: "c", metres: 50 },
  ]
}

test "nothing is reached from a corner that has no blocks" {
  expect Town([block("ab", 100, 0, 0)], "z").paths_from_home().cost(1) is none
}
