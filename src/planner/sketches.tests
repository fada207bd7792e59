// Maps for the planner's tests.
import /src/streets { Block, MailboxCount, Metres, Survey }

// A block whose id names its corners, so "ab" and "ab2" both run from a to b.
pub fn block(id: Str, metres: Metres, left: MailboxCount, right: MailboxCount) -> (Text, Block) {
  (id, Block(Survey { street: "Mill Lane", from: id[..1], to: id[1..2], metres, left, right }))
}
