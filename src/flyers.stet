// What became of the flyers that one walker was given.
import error
import json { Json }
import server/store

pub type Ledger {
  pub readonly issued: Size = 0,
  pub readonly delivered: Size = 0,
  pub readonly returned: Size = 0,
  pub readonly lost: Size = 0,
  pub readonly carried: Size = 0,
}
  claim @issued == @delivered + @returned + @lost + @carried

pub Ledger is store.Row
pub Ledger is Json

pub fn Ledger.new() -> Ledger { Ledger {} }

pub fn Ledger.issue(edit self, flyers: Size) {
  claim self == Ledger { ..old self, issued: @issued, carried: old @carried + flyers }

  @issued += flyers
  @carried += flyers
}

// The ways that a flyer can leave a bag.
pub type Fate = delivered | returned | lost

pub fn Ledger.take_out(edit self, flyers: Size, fate: Fate) {
  claim fails == (flyers > old @carried)
  claim if fails { self == old self }
  claim if succeeds {
    @issued == old @issued
      and @delivered == old @delivered + (if fate is :delivered { flyers } else { 0 })
      and @returned == old @returned + (if fate is :returned { flyers } else { 0 })
      and @lost == old @lost + (if fate is :lost { flyers } else { 0 })
  }

  if flyers > @carried { fail @not_carried() }

  @carried -= flyers
  match fate {
    :delivered => @delivered += flyers
    :returned => @returned += flyers
    :lost => @lost += flyers
  }
}

// The refusal for taking out more flyers than the bag has.
pub fn Ledger.not_carried(self) -> error.Error {
  error.conflict("the walker carries only {@carried} flyers", code: "not_carried")
}

// Puts lost flyers back in the bag.
pub fn Ledger.find(edit self, flyers: Size) {
  claim fails == (flyers > old @lost)
  claim if fails { self == old self }
  claim if succeeds {
    self == Ledger { ..old self, lost: old @lost - flyers, carried: old @carried + flyers }
  }

  if flyers > @lost {
    fail error.conflict("the walker has lost only {@lost} flyers", code: "not_lost")
  }

  @lost -= flyers
  @carried += flyers
}
