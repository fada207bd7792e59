// What the owner offers, and what she owes each walker. Money is in cents.
import error
import json { Json }
import server/store
import ./loops { Pace, SecondsPerKm, SecondsPerMailbox }

pub type CentsPerFlyer = Int where 0 <= it <= 10_000

// A route keeps the terms that it was issued under. The defaults are for the owner's first terms.
pub data Terms is Json {
  cents_per_flyer: CentsPerFlyer,
  seconds_per_km: SecondsPerKm = 800,
  seconds_per_mailbox: SecondsPerMailbox = 20,
}

pub fn Terms.pace(self) -> Pace {
  Pace { seconds_per_km: @seconds_per_km, seconds_per_mailbox: @seconds_per_mailbox }
}

pub type Wages { pub readonly earned: Size = 0, pub readonly paid: Size = 0 }
  claim @paid <= @earned

pub Wages is store.Row

pub fn Wages.new() -> Wages { Wages {} }
pub fn Wages.owed(self) -> Size { @earned - @paid }
pub fn Wages.earn(edit self, cents: Size) { @earned += cents }

pub fn Wages.pay(edit self, cents: Size) {
  claim fails == (cents > old @earned - old @paid)
  claim @earned == old @earned, @paid == old @paid + (if succeeds { cents } else { 0 })

  if cents > @owed() {
    fail error.conflict("only {@owed()} cents are owed", code: "not_owed")
  }

  @paid += cents
}
