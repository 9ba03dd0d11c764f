// The dye baths: which have run, what's on each, and booking socks on one.
part of factory

// A bath has run once any socks have been counted out of it.
pub fn Factory.has_run(self, bath: Size) -> Bool {
  // The counts tell the same story as the parts.
  claim result == any lot in @lots { lot.has_part_dyed_in(bath) }

  prove every lot in @lots {
    lot.has_part_dyed_in(bath) == lot.counts.any(count => count.is_out_of(bath))
  } by {
    lots.dyed_parts_were_counted_out(lot, bath)
  }

  @lots.any(lot => lot.counts.any(count => count.is_out_of(bath)))
}

// Such a bath may really have run, so it takes no new booking until its day is changed.
pub fn Factory.has_day_gone(self, bath: Size, today: Day) -> Bool {
  @baths.get(bath) is some(it) and it.day < today
}

// Whether a part's bath ran before the part got there.
pub fn Factory.has_missed_bath(self, part: Part) -> Bool {
  part.stage.is_before_dyeing() and @has_run(part.bath)
}

pub fn Factory.is_dyed(self, part: Part) -> Bool {
  part.stage.is_after_dyeing() or (part.stage == :dyeing and @has_run(part.bath))
}

// The bath whose day has gone, if a change that leads to `after` puts a part's first socks in the
// dyehouse for one. The board can't tell whether it waited for them.
pub fn Factory.bath_entered_late(self, after: Factory, id: PartId, today: Day) -> Size? {
  (was, now) = (try @lot(id.lot)?.parts.get(id.part), try after.lot(id.lot)?.parts.get(id.part))
  enters_dyehouse = now.is_in_dyehouse() and not was.is_in_dyehouse()
  if enters_dyehouse and @has_day_gone(now.bath, today) { now.bath } else { none }
}

// The baths that have an open order's socks booked on them and have yet to run, from the earliest.
pub fn Factory.open_baths(self) -> List<Size> {
  @baths_of(@cards().map(card => card.part)).filter(bath => not @has_run(bath))
}

// The baths that an order's socks are booked on or were dyed in, from the earliest. That goes for
// dyed socks that have all been rejected too.
pub fn Factory.baths_for(self, order: Size) -> List<Size> {
  @baths_of(@lots_for(order).flat_map(lot => lot.parts))
}

fn Factory.baths_of(self, parts: [Part]) -> List<Size> {
  claim every bath: Size {
    result.has(bath) == any part in parts { part.bath == bath and part.uses_its_bath() }
  }

  var used = List<Size>()
  for part in parts {
    if part.uses_its_bath() and not used.has(part.bath) { used.push(part.bath) }
  }

  used.sorted_by(bath => @baths[bath].day)
}

// The open orders' cards that are booked on this bath, or were dyed in it.
pub fn Factory.open_cards_on(self, bath: Size) -> List<Card> {
  @cards_where((order, part) => part.bath == bath and not order.is_closed)
}

// The cards on the list of a bath that has yet to run. Socks that are waiting in the dyehouse go in
// even if their order is closed.
pub fn Factory.cards_on(self, bath: Size) -> List<Card> {
  @cards_where(
    (order, part) => part.bath == bath and (part.stage == :dyeing or not order.is_closed)
  )
}

pub spec fn Factory.can_book(self, booking: Booking, shade: Shade, today: Day) -> Bool {
  match booking {
    :join(bath) =>
      @baths.get(bath)?.shade == shade and not @has_run(bath) and @baths[bath].day >= today
    :new_bath(day) => day >= today and workdays.is_working(day)
  }
}

pub spec fn Factory.bath_of(self, booking: Booking) -> Size {
  if booking is :join(bath) { bath } else { @baths.size }
}

// Returns the bath that a booking is for, and adds it if it's new.
fn Factory.book(edit self, booking: Booking, shade: Shade, today: Day) -> Size {
  match booking {
    :join(bath) => {
      if bath >= @baths.size { fail Refusal.not_found }
      if @baths[bath].shade != shade { fail Refusal.wrong_shade }
      if @has_run(bath) { fail Refusal.bath_has_run }
      if @has_day_gone(bath, today) { fail Refusal.bath_day_gone }
      bath
    }
    :new_bath(day) => {
      check_bath_day(day, today)
      @baths.push(Bath { shade, day })
      @baths.size - 1
    }
  }
}

pub fn Factory.rebook(edit self, id: PartId, booking: Booking, today: Day) {
  claim if fails { identical(self, old self) }

  // Dyed socks can't be rebooked, even while they're still in the dyehouse. Any others can.
  claim succeeds
    == ((old self).lot(id.lot) is some(lot)
      and lot.parts.get(id.part) is some(before)
      and not (old self).is_dyed(before)
      and (old self).can_book(booking, (old @orders)[lot.order].shade, today))

  // Only the part's bath changes, and never to one that has run.
  claim if succeeds {
    (old self).part(id) is some(before)
      and @part(id) == Part { ..before, bath: (old self).bath_of(booking) }
      and not @has_run((old self).bath_of(booking))
  }

  (index, part) = @locate(id)
  if @is_dyed(part) { fail Refusal.already_dyed }
  bath = @book(booking, @orders[@lots[index].order].shade, today)
  @lots[index].rebook(id.part, bath)
}

pub fn Factory.move_bath(edit self, bath: Size, day: Day, today: Day) {
  if bath >= @baths.size { fail Refusal.not_found }
  if @has_run(bath) { fail Refusal.bath_has_run }
  check_bath_day(day, today)
  @baths[bath].day = day
}

fn check_bath_day(day: Day, today: Day) {
  if day < today { fail Refusal.day_has_gone }
  if not workdays.is_working(day) { fail Refusal.weekend }
}
