// Everything that a planner can do to the factory. A change is a value, so that a form can try it
// on a copy, and show what would happen before it's made.
import ./factory { Factory, PartId }
import ./lots { Tally }
import ./workdays { Day }

pub type Change = | count(PartId, Tally)

pub fn Change.applied_to(self, take factory: Factory, today: Day) -> Factory {
  match self {
    :count(id, tally) => factory.count(id, tally, today)
  }

  factory
}
