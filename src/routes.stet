// A loop that has been given to a walker.
import ./loops { Loop }
import ./pay { CentsPerFlyer }
import ./streets { Hand }

pub type Status = open

pub data Route {
  walker: Text,
  walk: Loop,
  cents_per_flyer: CentsPerFlyer,
  issued_at: Moment,
  status: Status = :open,
}

// The sides that nobody else may be given, each as its block and hand.
pub fn Route.held_sides(self) -> List<(Text, Hand)> {
  var sides = List<(Text, Hand)>()
  for step in @walk.steps {
    if step.drop is some(drop) { sides.push((step.block, drop.side)) }
  }

  sides
}
