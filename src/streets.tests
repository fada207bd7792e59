const survey = Survey { street: "Mill Lane", from: "a", to: "b", metres: 100, left: 3, right: 0 }

fn half_done() -> Block {
  Block { ..Block(survey), left: Side { mailboxes: [:locked, :delivered, :waiting] } }
}

test "mailboxes are numbered from 1" {
  expect half_done().left.numbers(:locked) == [1] and half_done().left.numbers(:waiting) == [3]
}

test "a correction keeps what's known of each mailbox" {
  longer = half_done().corrected(Survey { ..survey, left: 4 })
  expect longer?.left == Side { mailboxes: [:locked, :delivered, :waiting, :waiting] }
  shorter = half_done().corrected(Survey { ..survey, left: 2 })
  expect shorter?.left == Side { mailboxes: [:locked, :delivered] }
}

test "a correction can't erase a delivery or renumber visited mailboxes" {
  turned = Survey { ..survey, from: "b", to: "a" }
  expect half_done().corrected(Survey { ..survey, left: 1 }) is none
  expect half_done().corrected(turned) is none
  expect Block(survey).corrected(turned) == Block(turned)
}
