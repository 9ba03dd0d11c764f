// Everything that the board knows: its orders, its dye baths and its lots.
import json { Json }
import ./lots { Count, Lot, Part, Tally }
import ./queue { Queue }
import ./refusals { Refusal }
import ./schedule { Pace }
import ./shades { Shade }
import ./sizes { BySize, SockSize }
import ./workdays { Day }

part recolour
part saved_format

// An order is for one style in one colour.
pub data Order {
  customer: Text,
  style: Text,
  shade: Shade,
  pairs: BySize,
  due: Day,
  is_closed: Bool = false,
}

// Lots from any order of the same colour can share a bath.
pub data Bath { shade: Shade, day: Day }

pub type Booking = join(bath: Size) | new_bath(day: Day)

pub data PartId { lot: Int, part: Size }

// A part that has socks in it, with what's known of its lot.
pub data Card { key id: PartId, order: Size, part: Part }

// Orders and baths are never removed, so each is known by its position.
pub type Factory {
  pub readonly orders: List<Order> = [],
  pub readonly baths: List<Bath> = [],
  pub readonly lots: List<Lot> = [],
  pub readonly queue: Queue = Queue(),
  pub pace: Pace = Pace {},
  pub is_sample: Bool = false,
  next_lot: Int = 101,
}
  // Every lot is for an order, and is only ever in a bath of that order's colour.
  claim every lot in @lots {
    lot.order < @orders.size and every part in lot.parts {
      part.bath < @baths.size and @baths[part.bath].shade == @orders[lot.order].shade
    }
  }
  // The lots' numbers rise, so no two are the same.
  claim every later in 1..@lots.size { @lots[later - 1].number < @lots[later].number }
  claim every lot in @lots { lot.number < @next_lot }

pub fn Factory.new() -> Factory { Factory {} }

pub fn Factory.lot(self, number: Int) -> read Lot? {
  @lots.first_where(lot => lot.number == number)
}

pub spec fn Factory.part(self, id: PartId) -> Part? { (try @lot(id.lot)).parts.get(id.part) }

pub fn Factory.lots_for(self, order: Size) -> List<Lot> { @lots.filter(lot => lot.order == order) }

// The cards of the orders that are open.
pub fn Factory.cards(self) -> List<Card> { @cards_where((order, _) => not order.is_closed) }

// Those of them that are booked on this bath, or were dyed in it.
pub fn Factory.open_cards_on(self, bath: Size) -> List<Card> {
  @cards_where((order, part) => part.bath == bath and not order.is_closed)
}

// The cards on the list of a bath that has yet to run. Socks that are waiting in the dyehouse go in
// even if their order is closed.
pub fn Factory.cards_on(self, bath: Size) -> List<Card> {
  @cards_where(
    (order, part) => part.bath == bath and (part.stage == :dyeing or not order.is_closed)
  )
}

// The Knitting column, from the top.
pub fn Factory.queued(self) -> List<Card> {
  @knitting_cards().filter(card => not @orders[card.order].is_closed)
}

// This has the closed orders' cards too.
fn Factory.knitting_cards(self) -> List<Card> {
  @queue.sorted(@cards_where((_, part) => part.stage == :knitting))
}

fn Factory.cards_where(self, is_wanted: fn(Order, Part) -> Bool) -> List<Card> {
  var found = List<Card>()
  for lot in @lots {
    for index, part in lot.parts {
      if not is_wanted(@orders[lot.order], part) or part.socks.total() == 0 { continue }
      found.push(Card { id: PartId { lot: lot.number, part: index }, order: lot.order, part })
    }
  }

  found
}

// Every lot after an order's first is an extra one.
pub fn Factory.is_extra(self, order: Size, number: Int) -> Bool {
  @lots.any(lot => lot.order == order and lot.number < number)
}

// The baths that have an open order's socks booked on them and have yet to run, from the earliest.
pub fn Factory.open_baths(self) -> List<Size> {
  @baths_of(@cards().map(card => card.part)).filter(bath => not @has_run(bath))
}

// The baths that an order's socks are booked on or were dyed in, from the earliest. That goes for
// dyed socks that have all been rejected too.
pub fn Factory.baths_for(self, order: Size) -> List<Size> {
  @baths_of(@lots_for(order).flat_map(lot => lot.parts))
}

fn Factory.baths_of(self, parts: [Part]) -> List<Size> {
  claim every bath: Size {
    result.has(bath) == any part in parts { part.bath == bath and part.uses_its_bath() }
  }

  var used = List<Size>()
  for part in parts {
    if part.uses_its_bath() and not used.has(part.bath) { used.push(part.bath) }
  }

  used.sorted_by(bath => @baths[bath].day)
}

// A bath has run once any socks have been counted out of it.
pub fn Factory.has_run(self, bath: Size) -> Bool {
  // The counts tell the same story as the parts.
  claim result == any lot in @lots { lot.has_part_dyed_in(bath) }

  prove every lot in @lots {
    lot.has_part_dyed_in(bath) == lot.counts.any(count => count.is_out_of(bath))
  } by {
    lots.dyed_parts_were_counted_out(lot, bath)
  }

  @lots.any(lot => lot.counts.any(count => count.is_out_of(bath)))
}

// Such a bath may really have run, so it takes no new booking until its day is changed.
pub fn Factory.has_day_gone(self, bath: Size, today: Day) -> Bool {
  @baths.get(bath) is some(it) and it.day < today
}

// The bath whose day has gone, if a change that leads to `after` puts a part's first socks in the
// dyehouse for one. The board can't tell whether it waited for them.
pub fn Factory.bath_entered_late(self, after: Factory, id: PartId, today: Day) -> Size? {
  (was, now) = (try @lot(id.lot)?.parts.get(id.part), try after.lot(id.lot)?.parts.get(id.part))
  enters_dyehouse = now.is_in_dyehouse() and not was.is_in_dyehouse()
  if enters_dyehouse and @has_day_gone(now.bath, today) { now.bath } else { none }
}

// Whether a part's bath ran before the part got there.
pub fn Factory.has_missed_bath(self, part: Part) -> Bool {
  part.stage.is_before_dyeing() and @has_run(part.bath)
}

pub fn Factory.is_dyed(self, part: Part) -> Bool {
  part.stage.is_after_dyeing() or (part.stage == :dyeing and @has_run(part.bath))
}

pub fn Factory.add_order(edit self, order: Order) -> ignorable Size {
  check_order(order)
  @orders.push(order)
  @orders.size - 1
}

pub fn Factory.change_order(edit self, id: Size, order: Order) {
  spec was = old self
  claim succeeds
    == (was.orders.get(id) is some(it)
      and not order.customer.is_blank()
      and not order.style.is_blank()
      and order.pairs.total() > 0
      and (order.style == it.style or every lot in was.lots { lot.order != id })
      and (order.shade == it.shade or was.can_recolour(id)))

  claim if fails { identical(self, was) } else { @orders[id] == order }
  claim identical(@queue, was.queue) and moves_only_empty_parts(id, was.lots, @lots)
  claim every other, kept in was.orders { other == id or @orders[other] == kept }

  // The baths that it has to itself take its colour. Every bath keeps its number and its day.
  claim every bath, kept in was.baths {
    is_own = was.has_part_on(id, bath) and not was.has_others_on(id, bath)
    @baths[bath] == if succeeds and is_own { Bath { ..kept, shade: order.shade } } else { kept }
  }

  claim every bath, kept in was.baths { not was.has_run(bath) or @baths[bath] == kept }
  claim if was.is_in_range() and can_save(order.due) { @is_in_range() }

  before = @orders.get(id) else fail Refusal.not_found
  is_started = @lots.any(lot => lot.order == id)
  if is_started and order.style != before.style { fail Refusal.already_knitted }
  check_order(order)
  if order.shade != before.shade { @recolour(id, order.shade) }
  @orders[id] = order
}

// A closed order leaves the board, but its counts still inform the forecast.
pub fn Factory.set_closed(edit self, order: Size, is_closed: Bool) {
  if order >= @orders.size { fail Refusal.not_found }
  if @orders[order].is_closed and not is_closed {
    cards = @knitting_cards()
    @queue.rearrange(cards.sorted_by(card => card.order == order))
  }

  @orders[order].is_closed = is_closed
}

pub fn Factory.knit_first(edit self, number: Int) { @queue.put_first(number) }

// Moves a lot's card in the Knitting column to just above another lot's, or else to the bottom.
pub fn Factory.move_card(edit self, number: Int, above: Int?) {
  claim identical(self, Factory { ..old self, queue: @queue })

  var cards = @knitting_cards()
  moved = cards.remove(@place_in(cards, number))
  cards.insert(if above is some(other) { @place_in(cards, other) } else { cards.size }, moved)
  @queue.rearrange(cards)
}

fn Factory.place_in(self, cards: [Card], number: Int) -> Size {
  cards.find_where(card => card.id.lot == number and not @orders[card.order].is_closed)
    else fail Refusal.not_found
}

// Gives the top cards of the queue a line each from today, and stops the rest. Every change ends
// with this, since nothing else frees a line: a card that's overdue keeps its own.
pub fn Factory.hand_out_lines(edit self, today: Day) {
  claim identical(self, Factory { ..old self, queue: @queue })
  claim if (old self).is_in_range() and is_a_date(today) { @is_in_range() }

  cards = @queued()
  on_lines = Set.of(cards[..min(cards.size, @pace.lines else cards.size)].map(card => card.id.lot))
  for lot in @lots {
    part = lot.parts.first_where(it => it.stage == :knitting) else continue
    if on_lines.has(lot.number) {
      @queue.resume(lot.number, today)
    } else if @pace.lines is not none {
      @queue.stop(lot, part, today)
    }
  }
}

// Puts a lot at the bottom of the knitting queue, and returns its number.
pub fn Factory.start_lot(
  edit self,
  order: Size,
  socks: BySize,
  booking: Booking,
  today: Day,
) -> ignorable Int {
  claim succeeds
    == ((old @orders).get(order) is some(it)
      and socks.total() > 0
      and old @next_lot < largest_saved_number
      and (old self).can_book(booking, it.shade, today))

  if order >= @orders.size { fail Refusal.not_found }
  if socks.total() == 0 { fail Refusal.no_socks }
  if @next_lot >= largest_saved_number { fail Refusal.out_of_lot_numbers }
  bath = @book(booking, @orders[order].shade, today)
  @lots.push(Lot(@next_lot, order, socks, bath, today))
  @next_lot += 1
  @next_lot - 1
}

// A count has to be of socks that are there, and that have somewhere to go.
pub spec fn Factory.can_count(self, id: PartId, tally: Tally) -> Bool {
  part = @part(id) else return false
  is_shut_out = part.stage.next() == :dyeing and tally.good.total() > 0 and @has_run(part.bath)
  tally.fits(part.socks) and part.stage != :finished and not is_shut_out
}

pub fn Factory.count(edit self, id: PartId, tally: Tally, today: Day) {
  claim succeeds == (old self).can_count(id, tally)
  claim if fails { identical(self, old self) }

  // No sock goes into a bath that has run, where it would be taken to match socks that it doesn't.
  claim if succeeds and tally.good.total() > 0 {
    counted = (old self).locate(id).1
    counted.stage.next() != :dyeing or not (old self).has_run(counted.bath)
  }

  (index, part) = @locate(id)
  enters_dyeing = part.stage == :toe_closing and tally.good.total() > 0
  if enters_dyeing and @has_run(part.bath) { fail Refusal.bath_has_run }
  @lots[index].count(id.part, tally, @pace, today)
  if part.stage == :knitting {
    left = part.socks.total() - tally.good.total() - tally.rejected.total()
    @queue.count(id.lot, part, left, @pace, today)
  }
}

// A correction can't reject socks that weren't counted, or slip socks into a bath that has run.
pub spec fn Factory.can_correct(self, number: Int, rejected: BySize) -> Bool {
  lot = @lot(number) else return false
  Count { part, before, tally, .. } = lot.counts.last() else return false
  is_shut_out =
    before.stage == :toe_closing and tally.good.total() == 0 and @has_run(lot.parts[part].bath)
  every size: SockSize {
    counted = tally.good.at(size) + tally.rejected.at(size)
    if is_shut_out { rejected.at(size) == counted } else { rejected.at(size) <= counted }
  }
}

// All else about the lot's counts and parts, such as their days, stages and baths, is as it was.
pub spec fn is_corrected(before: Factory, after: Factory, number: Int, rejected: BySize) -> Bool {
  (some(was), some(now)) = (before.lot(number), after.lot(number)) else return false
  (some(wrong), some(right)) = (was.counts.last(), now.counts.last()) else return false
  good = right.tally.good
  keeps_its_socks = every size: SockSize {
    good.at(size) + rejected.at(size) == wrong.tally.good.at(size) + wrong.tally.rejected.at(size)
  }

  keeps_its_socks
    and right == Count { ..wrong, tally: Tally { good, rejected } }
    and now.counts == was.counts[..was.counts.size - 1] + [right]
    and now.parts.size == was.parts.size
    and every index, part in was.parts {
      now.parts[index] == if index == wrong.part { Part { ..part, socks: good } } else { part }
    }
}

pub fn Factory.correct(edit self, number: Int, rejected: BySize) {
  claim succeeds == (old self).can_correct(number, rejected)
  claim if succeeds {
    is_corrected(old self, self, number, rejected)
  } else {
    identical(self, old self)
  }

  index = @position_of(number)
  var lot = copy @lots[index]
  part = (lot.counts.last() else fail Refusal.not_found).part
  was_empty = lot.parts[part].socks.total() == 0
  lot.correct(rejected)

  moved = lot.parts[part]
  enters_dyeing = moved.stage == :dyeing and was_empty and moved.socks.total() > 0
  if enters_dyeing and @has_run(moved.bath) { fail Refusal.ran_without_them }
  @lots[index] = lot
}

// This is for a count that never happened, but the board can't tell whether it did. So it's refused
// wherever it could end with socks put down to a bath that they weren't dyed in.
pub fn Factory.take_back(edit self, number: Int) {
  claim never panics

  // A bath that any socks have missed is never reopened.
  claim every bath: Size {
    if (old self).has_run(bath) and any lot in old @lots { lot.is_bound_for(bath) } {
      @has_run(bath)
    }
  }

  index = @position_of(number)
  last = copy (@lots[index].counts.last() else fail Refusal.not_found)
  moved = copy @lots[index].parts[last.part]
  if moved.stage == :dyeing and moved.socks.total() > 0 and @has_run(moved.bath) {
    fail Refusal.dyed_since
  }

  if @lots[index].is_booked_apart() { fail Refusal.booked_apart }

  var after = copy self
  after.lots[index].take_back()
  if @has_run(moved.bath) and not after.has_run(moved.bath) {
    if @lots.first_where(lot => lot.is_bound_for(moved.bath)) is some(late) {
      fail Refusal.missed_by(late.number)
    }
  }

  if last.before.stage == :knitting {
    after.queue.take_back(number)
    if not @lots[index].parts.any(part => part.stage == :knitting) { after.queue.put_first(number) }
  }

  self = after
}

// Removes a lot that was started by mistake.
pub fn Factory.remove_lot(edit self, number: Int) {
  index = @position_of(number)
  if not @lots[index].counts.is_empty() { fail Refusal.already_counted }
  @lots.remove(index)
}

pub fn Factory.rebook(edit self, id: PartId, booking: Booking, today: Day) {
  claim if fails { identical(self, old self) }

  // Dyed socks can't be rebooked, even while they're still in the dyehouse. Any others can.
  claim succeeds
    == ((old self).lot(id.lot) is some(lot)
      and lot.parts.get(id.part) is some(before)
      and not (old self).is_dyed(before)
      and (old self).can_book(booking, (old @orders)[lot.order].shade, today))

  // Only the part's bath changes, and never to one that has run.
  claim if succeeds {
    (old self).part(id) is some(before)
      and @part(id) == Part { ..before, bath: (old self).bath_of(booking) }
      and not @has_run((old self).bath_of(booking))
  }

  (index, part) = @locate(id)
  if @is_dyed(part) { fail Refusal.already_dyed }
  bath = @book(booking, @orders[@lots[index].order].shade, today)
  @lots[index].rebook(id.part, bath)
}

pub fn Factory.move_bath(edit self, bath: Size, day: Day, today: Day) {
  if bath >= @baths.size { fail Refusal.not_found }
  if @has_run(bath) { fail Refusal.bath_has_run }
  check_bath_day(day, today)
  @baths[bath].day = day
}

fn Factory.position_of(self, number: Int) -> Size {
  @lots.find_where(lot => lot.number == number) else fail Refusal.not_found
}

// Returns the position of a part's lot, and the part.
fn Factory.locate(self, id: PartId) -> (Size, Part) {
  index = @position_of(id.lot)
  (index, @lots[index].parts.get(id.part) else fail Refusal.not_found)
}

pub spec fn Factory.can_book(self, booking: Booking, shade: Shade, today: Day) -> Bool {
  match booking {
    :join(bath) =>
      @baths.get(bath)?.shade == shade and not @has_run(bath) and @baths[bath].day >= today
    :new_bath(day) => day >= today and workdays.is_working(day)
  }
}

pub spec fn Factory.bath_of(self, booking: Booking) -> Size {
  if booking is :join(bath) { bath } else { @baths.size }
}

// Returns the bath that a booking is for, and adds it if it's new.
fn Factory.book(edit self, booking: Booking, shade: Shade, today: Day) -> Size {
  match booking {
    :join(bath) => {
      if bath >= @baths.size { fail Refusal.not_found }
      if @baths[bath].shade != shade { fail Refusal.wrong_shade }
      if @has_run(bath) { fail Refusal.bath_has_run }
      if @has_day_gone(bath, today) { fail Refusal.bath_day_gone }
      bath
    }
    :new_bath(day) => {
      check_bath_day(day, today)
      @baths.push(Bath { shade, day })
      @baths.size - 1
    }
  }
}

fn check_order(order: Order) {
  if order.customer.is_blank() or order.style.is_blank() { fail Refusal.unnamed }
  if order.pairs.total() == 0 { fail Refusal.no_socks }
}

fn check_bath_day(day: Day, today: Day) {
  if day < today { fail Refusal.day_has_gone }
  if not workdays.is_working(day) { fail Refusal.weekend }
}
