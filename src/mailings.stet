// One round of flyers over the map. They're numbered from 1, and only the latest is running.
import ./streets { Name }

// `flyer_since` is the number of the first mailing that had this one's flyer.
pub data Mailing { number: Int, name: Name, new_flyer: Bool, flyer_since: Int }

// A fresh board starts with this, and so does data that was saved before there were mailings.
pub fn Mailing.first() -> Mailing {
  Mailing { number: 1, name: "First mailing", new_flyer: false, flyer_since: 1 }
}

// Whether no mailing up to this one has brought a new flyer.
pub fn Mailing.has_first_flyer(self) -> Bool { @flyer_since == 1 }

// `mailboxes` is how many it had when it closed.
pub data ClosedMailing { name: Name, new_flyer: Bool, closed_at: Moment, mailboxes: Int }
