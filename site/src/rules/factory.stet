// Everything that the board knows: its orders, its dye baths and its lots.
import json { Json }
import ./lots { Count, Lot, Part, Tally }
import ./queue { Queue }
import ./refusals { Refusal }
import ./schedule { Pace }
import ./shades { Shade }
import ./sizes { BySize, SockSize }
import ./workdays { Day }

part booking
part counting
part queueing
part recolour
part saved_format

// An order is for one style in one colour.
pub data Order {
  customer: Text,
  style: Text,
  shade: Shade,
  pairs: BySize,
  due: Day,
  is_closed: Bool = false,
}

// Lots from any order of the same colour can share a bath.
pub data Bath { shade: Shade, day: Day }

pub type Booking = join(bath: Size) | new_bath(day: Day)

pub data PartId { lot: Int, part: Size }

// A part that has socks in it, with what's known of its lot.
pub data Card { key id: PartId, order: Size, part: Part }

// Orders and baths are never removed, so each is known by its position.
pub type Factory {
  pub readonly orders: List<Order> = [],
  pub readonly baths: List<Bath> = [],
  pub readonly lots: List<Lot> = [],
  pub readonly queue: Queue = Queue(),
  pub pace: Pace = Pace {},
  pub is_sample: Bool = false,
  next_lot: Int = 101,
}
  // Every lot is for an order, and is only ever in a bath of that order's colour.
  claim every lot in @lots {
    lot.order < @orders.size and every part in lot.parts {
      part.bath < @baths.size and @baths[part.bath].shade == @orders[lot.order].shade
    }
  }
  // The lots' numbers rise, so no two are the same.
  claim every later in 1..@lots.size { @lots[later - 1].number < @lots[later].number }
  claim every lot in @lots { lot.number < @next_lot }

pub fn Factory.new() -> Factory { Factory {} }

pub fn Factory.lot(self, number: Int) -> read Lot? {
  @lots.first_where(lot => lot.number == number)
}

pub spec fn Factory.part(self, id: PartId) -> Part? { (try @lot(id.lot)).parts.get(id.part) }

pub fn Factory.lots_for(self, order: Size) -> List<Lot> { @lots.filter(lot => lot.order == order) }

// The cards of the orders that are open.
pub fn Factory.cards(self) -> List<Card> { @cards_where((order, _) => not order.is_closed) }

fn Factory.cards_where(self, is_wanted: fn(Order, Part) -> Bool) -> List<Card> {
  var found = List<Card>()
  for lot in @lots {
    for index, part in lot.parts {
      if not is_wanted(@orders[lot.order], part) or part.socks.total() == 0 { continue }
      found.push(Card { id: PartId { lot: lot.number, part: index }, order: lot.order, part })
    }
  }

  found
}

// Every lot after an order's first is an extra one.
pub fn Factory.is_extra(self, order: Size, number: Int) -> Bool {
  @lots.any(lot => lot.order == order and lot.number < number)
}

pub fn Factory.add_order(edit self, order: Order) -> ignorable Size {
  check_order(order)
  @orders.push(order)
  @orders.size - 1
}

pub fn Factory.change_order(edit self, id: Size, order: Order) {
  spec was = old self
  claim succeeds
    == (was.orders.get(id) is some(it)
      and not order.customer.is_blank()
      and not order.style.is_blank()
      and order.pairs.total() > 0
      and (order.style == it.style or every lot in was.lots { lot.order != id })
      and (order.shade == it.shade or was.can_recolour(id)))

  claim if fails { identical(self, was) } else { @orders[id] == order }
  claim identical(@queue, was.queue) and moves_only_empty_parts(id, was.lots, @lots)
  claim every other, kept in was.orders { other == id or @orders[other] == kept }

  // The baths that it has to itself take its colour. Every bath keeps its number and its day.
  claim every bath, kept in was.baths {
    is_own = was.has_part_on(id, bath) and not was.has_others_on(id, bath)
    @baths[bath] == if succeeds and is_own { Bath { ..kept, shade: order.shade } } else { kept }
  }

  claim every bath, kept in was.baths { not was.has_run(bath) or @baths[bath] == kept }
  claim if was.is_in_range() and can_save(order.due) { @is_in_range() }

  before = @orders.get(id) else fail Refusal.not_found
  is_started = @lots.any(lot => lot.order == id)
  if is_started and order.style != before.style { fail Refusal.already_knitted }
  check_order(order)
  if order.shade != before.shade { @recolour(id, order.shade) }
  @orders[id] = order
}

// A closed order leaves the board, but its counts still inform the forecast.
pub fn Factory.set_closed(edit self, order: Size, is_closed: Bool) {
  if order >= @orders.size { fail Refusal.not_found }
  if @orders[order].is_closed and not is_closed {
    cards = @knitting_cards()
    @queue.rearrange(cards.sorted_by(card => card.order == order))
  }

  @orders[order].is_closed = is_closed
}

// Puts a lot at the bottom of the knitting queue, and returns its number.
pub fn Factory.start_lot(
  edit self,
  order: Size,
  socks: BySize,
  booking: Booking,
  today: Day,
) -> ignorable Int {
  claim succeeds
    == ((old @orders).get(order) is some(it)
      and socks.total() > 0
      and old @next_lot < largest_saved_number
      and (old self).can_book(booking, it.shade, today))

  if order >= @orders.size { fail Refusal.not_found }
  if socks.total() == 0 { fail Refusal.no_socks }
  if @next_lot >= largest_saved_number { fail Refusal.out_of_lot_numbers }
  bath = @book(booking, @orders[order].shade, today)
  @lots.push(Lot(@next_lot, order, socks, bath, today))
  @next_lot += 1
  @next_lot - 1
}

// Removes a lot that was started by mistake.
pub fn Factory.remove_lot(edit self, number: Int) {
  index = @position_of(number)
  if not @lots[index].counts.is_empty() { fail Refusal.already_counted }
  @lots.remove(index)
}

fn Factory.position_of(self, number: Int) -> Size {
  @lots.find_where(lot => lot.number == number) else fail Refusal.not_found
}

// Returns the position of a part's lot, and the part.
fn Factory.locate(self, id: PartId) -> (Size, Part) {
  index = @position_of(id.lot)
  (index, @lots[index].parts.get(id.part) else fail Refusal.not_found)
}

fn check_order(order: Order) {
  if order.customer.is_blank() or order.style.is_blank() { fail Refusal.unnamed }
  if order.pairs.total() == 0 { fail Refusal.no_socks }
}
