// A made-up factory for the first visit. It's built by the same steps that a planner takes, and its
// days are working days from today, so that there's always a bath to catch.
import ./factory { Booking, Factory, Order, PartId }
import ./lots { Tally }
import ./shades { Shade }
import ./sizes { BySize }
import ./workdays { Day }

type Story { factory: Factory, today: Day }

pub fn build(today: Day) -> Factory {
  var story = Story { factory: Factory(), today }
  story.tell() catch _ { panic("the sample breaks the factory's rules") }
  story.factory.is_sample = true
  story.factory.pace.lines = 3
  story.factory
}

fn Story.tell(edit self) {
  @shipped_orders()

  // A broken needle spoiled the middle size, but there's time to knit more.
  @order("Loja do Bolhão", "Ribeira rib", :navy, BySize(120, 240, 120), 8)
  @start(BySize(264, 528, 264), @bath_on(3), -3)
  @count(-1, BySize(7, 61, 19))

  // This one is short too, and its bath is tomorrow.
  @order("Fjell & Fjord", "Estrela hiker", :green, BySize(60, 150, 150), 6)
  @start(BySize(144, 336, 336), @bath_on(1), -4)
  @count(-2, BySize(4, 11, 15))
  @count(-1, BySize(2, 6, 38))

  // This one came out of its bath streaked, and an extra lot is already making up for that.
  @order("Maison Lenoir", "Alfama lisle", :wine, BySize(150, 150, 0), 5)
  @start(BySize(336, 336, 0), @bath_on(-2), -6)
  @count(-4, BySize(12, 10, 0))
  @count(-3, BySize(5, 6, 0))
  @count(-1, BySize(41, 33, 0))
  @start(BySize(48, 36, 0), @bath_on(2), -1)

  // This one shares the navy bath, and its largest size is still being knitted.
  @order("Harbour & Hemp", "Nazaré sport", :navy, BySize(100, 200, 100), 9)
  @start(BySize(228, 444, 228), :join(2), -2)
  @count(-1, BySize(4, 9, 0), staying: BySize(0, 0, 228))

  // This one is half finished.
  @order("Elétrico 28", "Nazaré sport", :yellow, BySize(90, 120, 60), 2)
  @start(BySize(204, 264, 132), @bath_on(-4), -8)
  @count(-7, BySize(4, 5, 3))
  @count(-6, BySize(2, 3, 1))
  @count(-4, BySize(3, 5, 2))
  @count(-2, BySize(1, 2, 1))
  @count(-1, BySize(1, 1, 0), staying: BySize(0, 123, 125))
}

// These give the forecast a history to go by.
fn Story.shipped_orders(edit self) {
  @order("Casa Amaral", "Ribeira rib", :grey, BySize(200, 400, 200), -10)
  @start(BySize(444, 876, 444), @bath_on(-15), -20)
  @count(-18, BySize(10, 19, 12))
  @count(-16, BySize(5, 11, 6))
  @count(-15, BySize(8, 15, 9))
  @count(-14, BySize(2, 6, 3))
  @count(-13, BySize(4, 8, 4))

  @order("Serra Outfitters", "Estrela hiker", :terracotta, BySize(100, 200, 200), -6)
  @start(BySize(228, 456, 456), @bath_on(-10), -14)
  @count(-13, BySize(8, 15, 17))
  @count(-11, BySize(4, 9, 10))
  @count(-10, BySize(6, 12, 11))
  @count(-9, BySize(2, 4, 5))
  @count(-8, BySize(3, 6, 5))

  for order in 0..@factory.orders.size { @factory.set_closed(order, true) }
}

fn Story.day(self, days_on: Int) -> Day { workdays.plus(@today, days_on) }

fn Story.bath_on(self, days_on: Int) -> Booking { :new_bath(@day(days_on)) }

fn Story.order(edit self, customer: Str, style: Str, shade: Shade, pairs: BySize, due_in: Int) {
  @factory.add_order(Order { customer, style, shade, pairs, due: @day(due_in) })
}

// Starts a lot for the latest order.
fn Story.start(edit self, socks: BySize, booking: Booking, days_on: Int) {
  @factory.start_lot(@factory.orders.size - 1, socks, booking, @day(days_on))
}

// Counts the latest lot out of its stage.
fn Story.count(edit self, days_on: Int, rejected: BySize, staying: BySize = BySize {}) {
  lot = @factory.lots.last() else panic("no lot has been started")
  good = BySize.from(size => lot.parts[0].socks.at(size) - rejected.at(size) - staying.at(size))
  @factory.count(PartId { lot: lot.number, part: 0 }, Tally { good, rejected }, @day(days_on))
}
