// One round of flyers over the map. They're numbered from 1, and only the latest is running.
import ./streets { Name }

pub data Mailing { number: Int, name: Name, new_flyer: Bool }

// A fresh board starts with this, and so does data that was saved before there were mailings.
pub fn Mailing.first() -> Mailing {
  Mailing { number: 1, name: "First mailing", new_flyer: false }
}

// `mailboxes` is how many it had when it closed.
pub data ClosedMailing { name: Name, new_flyer: Bool, closed_at: Moment, mailboxes: Int }
