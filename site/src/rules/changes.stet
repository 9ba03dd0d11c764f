// Everything that a planner can do to the factory. A change is a value, so that a form can try it
// on a copy, and show what would happen before it's made.
import ./catch_up { Way }
import ./factory { Booking, Factory, Order, PartId }
import ./lots { Tally }
import ./schedule { Pace }
import ./sizes { BySize }
import ./workdays { Day }

pub type Change =
  | add_order(Order)
  | change_order(Size, Order)
  | close_order(Size)
  | reopen_order(Size)
  | replace(Factory)
  | take_back(lot: Int)
  | cancel_lot(lot: Int)
  | rebook(PartId, Booking)
  | move_bath(Size, Day)
  | set_pace(Pace)
  | count(PartId, Tally)
  | start_lot(order: Size, socks: BySize, way: Way)

pub fn Change.applied_to(self, take factory: Factory, today: Day) -> Factory {
  match self {
    :add_order(order) => factory.add_order(order)
    :change_order(id, order) => factory.change_order(id, order)
    :close_order(id) => factory.set_closed(id, true)
    :reopen_order(id) => factory.set_closed(id, false)
    :replace(other) => factory = other
    :take_back(lot) => factory.take_back(lot)
    :cancel_lot(lot) => factory.cancel_lot(lot)
    :rebook(id, booking) => factory.rebook(id, booking, today)
    :move_bath(bath, day) => factory.move_bath(bath, day, today)
    :set_pace(pace) => factory.pace = pace
    :count(id, tally) => factory.count(id, tally, today)
    :start_lot(order, socks, way) => way.start(edit factory, order, socks, today)
  }

  factory
}
