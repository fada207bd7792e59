// The parts of the map.
import json { Json }

// The owner chooses these. They appear in paths, so they're limited to what needs no escaping.
pub type MapId = Text
  where 1 <= it.size <= 40 and it.bytes.all(byte => byte is 'a'..='z' | '0'..='9' | '-' | '_'),
    "must be 1 to 40 lower-case letters, digits, hyphens or underscores"

pub type Name = Text
  where not it.is_blank() and it.char_count() <= 100, "must have 1 to 100 characters"

pub data Corner { name: Name }

pub const max_mailboxes = 1_000

pub type Metres = Int where 1 <= it <= 10_000
pub type MailboxCount = Int where 0 <= it <= max_mailboxes

// A side's mailboxes are numbered from 1, starting at its block's `from` corner.
pub type MailboxNumber = Int where 1 <= it <= max_mailboxes

pub type Mailbox = waiting | delivered | locked

// One side of a block. Each mailbox is tracked, so that a second walker can take over halfway.
pub data Side { mailboxes: List<Mailbox> = [] } where mailboxes.size <= max_mailboxes

pub fn Side.new(count: MailboxCount) -> Side { Side { mailboxes: List.filled(count, :waiting) } }

pub fn Side.count(self, wanted: Mailbox) -> Size { @mailboxes.count(mailbox => mailbox == wanted) }

pub fn Side.is_waiting(self, number: MailboxNumber) -> Bool {
  @mailboxes.get(number - 1) == :waiting
}

pub fn Side.numbers(self, wanted: Mailbox) -> List<MailboxNumber> {
  var numbers = List<MailboxNumber>()
  for index, mailbox in @mailboxes {
    if mailbox == wanted { numbers.push(index + 1) }
  }

  numbers
}

// Whether each mailbox that's delivered here is still delivered in `later`.
pub fn Side.is_kept_by(self, later: Side) -> Bool {
  every i in 0..@mailboxes.size {
    @mailboxes[i] is not :delivered or later.mailboxes.get(i) == :delivered
  }
}

pub fn Side.stays_locked_in(self, later: Side) -> Bool {
  every i in 0..@mailboxes.size {
    @mailboxes[i] is not :locked or later.mailboxes.get(i) == :locked
  }
}

// Whether each mailbox that's delivered or locked here was already so in `earlier`.
pub fn Side.has_only_marks_of(self, earlier: Side) -> Bool {
  every i in 0..@mailboxes.size {
    @mailboxes[i] is :waiting or earlier.mailboxes.get(i) == @mailboxes[i]
  }
}

pub data NotWaiting { number: MailboxNumber }

// Records a walker's visit to these mailboxes, which all have to be waiting for one.
pub fn Side.mark(edit self, numbers: [MailboxNumber], outcome: Mailbox) {
  claim @mailboxes.size == old @mailboxes.size, (old self).is_kept_by(self)
  claim if succeeds {
    @count(:delivered)
      == (old self).count(:delivered) + (if outcome is :delivered { numbers.size } else { 0 })
  }

  claim if succeeds {
    every number in numbers {
      (old self).is_waiting(number) and @mailboxes.get(number - 1) == outcome
    }
  }

  claim every i in 0..@mailboxes.size { @mailboxes[i] == (old @mailboxes)[i] or numbers.has(i + 1) }

  for number in numbers {
    if not @is_waiting(number) { fail NotWaiting { number } }
    @mailboxes[number - 1] = outcome
  }
}

pub fn Side.unlock(edit self) {
  claim @mailboxes
    == (old @mailboxes).map(mailbox => if mailbox is :locked { Mailbox.waiting } else { mailbox })

  for edit mailbox in @mailboxes {
    if mailbox is :locked { mailbox = :waiting }
  }
}

// Adds or removes mailboxes at the far end. Returns none if that would erase a delivery.
fn Side.resized(self, count: MailboxCount) -> Side? {
  if count >= @mailboxes.size {
    return Side { mailboxes: @mailboxes + List.filled(count - @mailboxes.size, Mailbox.waiting) }
  }

  if @mailboxes[count..].has(:delivered) { return none }
  Side { mailboxes: @mailboxes[..count] }
}

// Which side of a block, as seen from its `from` corner.
pub type Hand = left | right

pub fn Hand.opposite(self) -> Hand {
  if self is :left { :right } else { :left }
}

// The stretch of a street between two corners. Only in older data can they be the same one.
pub data Block { street: Name, from: MapId, to: MapId, metres: Metres, left: Side, right: Side }

pub fn Block.side(self, hand: Hand) -> edit Side {
  match hand {
    :left => @left
    :right => @right
  }
}

pub fn Block.count(self, wanted: Mailbox) -> Int { @left.count(wanted) + @right.count(wanted) }

pub fn Block.is_visited(self) -> Bool {
  claim result == not @is_all_waiting()

  @count(:delivered) + @count(:locked) > 0
}

// What the owner enters for a block.
pub data Survey is Json {
  street: Name,
  from: MapId,
  to: MapId,
  metres: Metres,
  left: MailboxCount,
  right: MailboxCount,
}

pub fn Block.survey(self) -> Survey {
  (left, right) = (@left.mailboxes.size, @right.mailboxes.size)
  Survey { street: @street, from: @from, to: @to, metres: @metres, left, right }
}

pub fn Block.new(survey: Survey) -> Block {
  Survey { street, from, to, metres, left, right } = survey
  Block { street, from, to, metres, left: Side(left), right: Side(right) }
}

pub spec fn Block.is_all_waiting(self) -> Bool {
  @left.mailboxes.all(mailbox => mailbox is :waiting)
    and @right.mailboxes.all(mailbox => mailbox is :waiting)
}

// The block with every mailbox waiting again.
pub fn Block.cleared(self) -> Block {
  claim result.survey() == @survey(), result.count(:delivered) == 0, result.is_all_waiting()

  Block(@survey())
}

// Returns the block as it's now described, with what's known of its mailboxes. Returns none if that
// would erase a delivery, or renumber mailboxes that have been visited.
pub fn Block.corrected(self, survey: Survey) -> Block? {
  Survey { street, from, to, metres, left, right } = survey
  if @is_visited() and (from != @from or to != @to) { return none }
  Block {
    street,
    from,
    to,
    metres,
    left: try @left.resized(left),
    right: try @right.resized(right),
  }
}
