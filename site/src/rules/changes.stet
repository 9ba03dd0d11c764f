// Everything that a planner can do to the factory. A change is a value, so that a form can try it
// on a copy, and show what would happen before it's made.
import ./by_hand
import ./catch_up { Way }
import ./factory {
  Booking, Factory, Order, PartId, is_a_date, is_corrected, moves_only_empty_parts,
}
import ./forecast { Forecast, a_shortfall_is_knitted_once }
import ./lineup { Lineup }
import ./losses { Outlook, usual_loss }
import ./lots { Count, Lot, Part, Tally }
import ./schedule { Pace }
import ./sizes { BySize }
import ./stages { Stage }
import ./standing { Standing }
import ./workdays { Day }

part proofs/colours
part proofs/in_range
part proofs/knitted_once
part proofs/queue_only

pub type Change =
  | add_order(Order)
  | change_order(Size, Order)
  | close_order(Size)
  | reopen_order(Size)
  | replace(Factory)
  | correct(lot: Int, rejected: BySize)
  | take_back(lot: Int)
  | remove_lot(lot: Int)
  | rebook(PartId, Booking)
  | move_bath(Size, Day)
  | move_card(lot: Int, above: Int?)
  | set_pace(Pace)
  | count(PartId, Tally)
  | start_lot(order: Size, socks: BySize, way: Way)

pub fn Change.applied_to(self, take factory: Factory, today: Day) -> Factory {
  spec before = old factory

  // A valid count is accepted. Its good socks move on, and it's added to its lot's record.
  claim if self is :count(id, tally) {
    succeeds == before.can_count(id, tally)
      and if succeeds { is_counted(before, result, id, tally, today) }
  }

  // A valid correction is accepted, and only moves socks between good and rejected, within a size.
  claim if self is :correct(number, rejected) {
    succeeds == before.can_correct(number, rejected)
      and if succeeds { is_corrected(before, result, number, rejected) }
  }

  // It never changes a bath, or whether one has run.
  claim if succeeds and self is :correct(_, _) {
    result.baths == before.baths
      and every bath: Size { result.has_run(bath) == before.has_run(bath) }
  }

  // A change touches no lot but those that it names, and never alters what was knitted.
  claim if succeeds {
    match self {
      :count(id, _) | :rebook(id, _) => differs_only_in(id.lot, before.lots, result.lots)
      :correct(number, _) | :take_back(number) => differs_only_in(number, before.lots, result.lots)
      :remove_lot(number) => lacks_only(number, before.lots, result.lots)
      :start_lot(order, socks, _) => adds_only(order, socks, before.lots, result.lots)
      :change_order(id, order) if order.shade != before.orders[id].shade =>
        moves_only_empty_parts(id, before.lots, result.lots)
      :replace(other) => identical(result, other)
      else => result.lots == before.lots
    }
  }

  // No change, not even a count taken back, passes socks off as being from another bath or style.
  spec keeps_positions = self is not :replace(_) | :remove_lot(_)
  claim if succeeds and keeps_positions { dyed_cards_keep_their_bath(before, result) }
  claim if succeeds and keeps_positions { missed_cards_stay_out(before, result) }
  claim if succeeds and self is not :replace(_) {
    every lot in before.lots {
      result.orders[lot.order].style == before.orders[lot.order].style
    }
  }

  // Only a rebooking moves socks to another bath, even when two cards are joined.
  claim if succeeds and keeps_positions and self is not :rebook(_, _) {
    socks_keep_their_booking(before, result)
  }

  // A bath whose day has gone may really have run, so no part gets a booking on it.
  claim if succeeds and self is :rebook(_, _) | :start_lot(_, _, _) {
    books_no_gone_bath(before, result, today)
  }

  // Only taking back a count can reopen a bath.
  claim if succeeds and self is not :replace(_) | :take_back(_) {
    every bath: Size {
      if before.has_run(bath) { result.has_run(bath) }
    }
  }

  match self {
    :add_order(order) => factory.add_order(order)
    :change_order(id, order) => factory.change_order(id, order)
    :close_order(id) => factory.set_closed(id, true)
    :reopen_order(id) => factory.set_closed(id, false)
    :replace(other) => return other
    :correct(lot, rejected) => factory.correct(lot, rejected)
    :take_back(lot) => {
      factory.take_back(lot)
      prove every other in before.lots {
        every was in other.parts {
          if was.socks.total() > 0 and before.has_missed_bath(was) { factory.has_run(was.bath) }
        }
      }

      prove missed_cards_stay_out(before, factory)
    }
    :remove_lot(lot) => factory.remove_lot(lot)
    :rebook(id, booking) => factory.rebook(id, booking, today)
    :move_bath(bath, day) => factory.move_bath(bath, day, today)
    :move_card(lot, above) => factory.move_card(lot, above)
    :set_pace(pace) => factory.pace = pace
    :count(id, tally) => factory.count(id, tally, today)
    :start_lot(order, socks, way) => way.start(edit factory, order, socks, today)
  }

  factory.hand_out_lines(today)
  factory
}

spec fn is_counted(before: Factory, after: Factory, id: PartId, tally: Tally, today: Day) -> Bool {
  (some(was), some(now)) = (before.lot(id.lot), after.lot(id.lot)) else return false
  (part, moved) = (was.parts[id.part], now.parts[id.part])
  (moved.socks, moved.bath) == (tally.good, part.bath)
    and part.stage.next() == moved.stage
    and now.counts == was.counts + [Count { part: id.part, before: part, tally, day: today }]
}

spec fn differs_only_in(number: Int, before: [Lot], after: [Lot]) -> Bool {
  after.size == before.size and every at, lot in before {
    (after[at].number, after[at].order, after[at].knitted) == (lot.number, lot.order, lot.knitted)
      and (lot.number == number or after[at] == lot)
  }
}

// The lot that has gone had never been counted.
spec fn lacks_only(number: Int, before: [Lot], after: [Lot]) -> Bool {
  at = before.find_where(lot => lot.number == number) else return false
  before[at].counts.is_empty() and after == before.without(at)
}

spec fn adds_only(order: Size, socks: BySize, before: [Lot], after: [Lot]) -> Bool {
  added = after.last() else return false
  after == before + [added]
    and (added.order, added.knitted) == (order, socks)
    and added.counts.is_empty()
}

// A card that has been dyed never gets another bath, and never goes back to before the dyehouse.
spec fn dyed_cards_keep_their_bath(before: Factory, after: Factory) -> Bool {
  every at, lot in before.lots {
    every index, was in lot.parts {
      if was.socks.total() > 0
          and before.is_dyed(was)
          and after.lots[at].parts.get(index) is some(now) {
        now.bath == was.bath and not now.stage.is_before_dyeing()
      }
    }
  }
}

// A card that has missed its bath has missed it for as long as it's booked on it.
spec fn missed_cards_stay_out(before: Factory, after: Factory) -> Bool {
  every at, lot in before.lots {
    every index, was in lot.parts {
      if was.socks.total() > 0
          and before.has_missed_bath(was)
          and after.lots[at].parts.get(index) is some(now) {
        after.has_missed_bath(now) or now.bath != was.bath or now.socks.total() == 0
      }
    }
  }
}

// If a part has gone, its socks are in the one that the lot's last count was of.
spec fn socks_keep_their_booking(before: Factory, after: Factory) -> Bool {
  every at, lot in before.lots {
    every index, was in lot.parts {
      parts = after.lots[at].parts
      holder = if index < parts.size { index } else { lot.counts[lot.counts.size - 1].part }
      was.socks.total() == 0 or parts[holder].bath == was.bath
    }
  }
}

// Each part that's on such a bath was on it already.
spec fn books_no_gone_bath(before: Factory, after: Factory, today: Day) -> Bool {
  every at, lot in after.lots {
    every index, part in lot.parts {
      if before.baths.get(part.bath) is some(bath) and bath.day < today {
        at < before.lots.size and before.lots[at].parts.get(index)?.bath == part.bath
      }
    }
  }
}
