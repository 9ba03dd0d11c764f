// How each card and each order stands, all things considered.
import ./by_hand
import ./catch_up { CatchUp }
import ./factory { Card, Factory, Order, PartId }
import ./forecast { Forecast, expected_pairs_are_those_by_hand }
import ./ledger
import ./lineup { Lineup }
import ./losses { Outlook, Survival }
import ./sizes { BySize, SockSize }
import ./workdays { Day }

// Where a card stands with its dye bath.
pub type Timing = on_time(days_to_spare: Int) | behind(days: Int) | missed | waiting | dyed

pub fn timing(factory: Factory, lineup: Lineup, card: Card) -> Timing {
  part = card.part
  if factory.is_dyed(part) { return :dyed }
  if factory.has_missed_bath(part) { return :missed }
  if part.stage == :dyeing { return :waiting }
  spare = days_to_spare(factory, lineup, card)
  if spare < 0 { :behind(-spare) } else { :on_time(spare) }
}

// This is for the bath that the card is booked on.
fn days_to_spare(factory: Factory, lineup: Lineup, card: Card) -> Int {
  lineup.days_to_spare(card, factory.baths[card.part.bath].day)
}

// A card that would be this many days late for its bath.
pub data Delay { key card: PartId, bath: Size, days: Int }

// The cards that a new order of the queue makes late for a bath that has yet to run, or later.
pub fn delays(before: Factory, after: Factory, today: Day) -> List<Delay> {
  (was, now) = (Lineup(before, today), Lineup(after, today))
  var found = List<Delay>()
  for card in before.queued() {
    days = -days_to_spare(after, now, card)
    if days > max(0, -days_to_spare(before, was, card)) and not after.has_run(card.part.bath) {
      found.push(Delay { card: card.id, bath: card.part.bath, days })
    }
  }

  found
}

// An order's figures for one size. `odd` is in socks, and the others are in pairs.
pub data SizeFigures {
  key size: SockSize,
  ordered: Int,
  finished: Int,
  expected: Int,
  missing: Int,
  odd: Int,
}

pub spec fn SizeFigures.is_right(
  self,
  factory: Factory,
  order: Size,
  survival: Survival,
  size: SockSize,
) -> Bool {
  @size == size
    and @ordered == factory.orders[order].pairs.at(size)
    and @finished == by_hand.finished_pairs(factory, order, size)
    and @expected == by_hand.expected_pairs(factory, order, survival, size)
    and @missing == max(0, @ordered - @expected)
}

pub type Status = not_started | complete | short | bath_trouble | late | covered

pub data Standing {
  key id: Size,
  order: Order,
  by_size: List<SizeFigures>,
  status: Status,
  proposal: BySize?,
  catch_up: CatchUp?,  // This is for the proposal, if that has any socks in it.
  finish_day: Day?,    // This is none if none of its socks are on the floor.
  extra_socks_underway: Int,
  must_go_first: Bool,  // The proposal only catches its bath if it's knitted first.
}

pub fn Standing.new(factory: Factory, id: Size, outlook: Outlook, lineup: Lineup) -> Standing {
  spec ordered = factory.orders[id].pairs
  spec survival = losses.survival(factory, factory.orders[id].style, outlook)
  spec is_started = factory.lots.count(lot => lot.order == id) > 0

  claim result.by_size.size == 3 and every size: SockSize {
    result.by_size[Int(size)].is_right(factory, id, survival, size)
  }

  // "Ready to ship" means that enough pairs are finished in every size.
  spec is_finished = every size: SockSize {
    by_hand.finished_pairs(factory, id, size) >= ordered.at(size)
  }

  claim (result.status == :complete) == (is_started and is_finished)

  // "Covered" means that enough are expected in every size, and no other status hides a shortfall.
  spec has_enough = every size: SockSize {
    by_hand.expected_pairs(factory, id, survival, size) >= ordered.at(size)
  }

  claim if result.status is :covered | :late | :bath_trouble { has_enough }
  claim (result.status == :short) == (is_started and not is_finished and not has_enough)

  claim result.proposal == Forecast(factory, id, outlook).proposal()

  order = factory.orders[id]
  forecast = Forecast(factory, id, outlook)
  by_size = SockSize.all.map(size => figures_for(forecast, size))
  prove every size: SockSize { by_size[Int(size)].is_right(factory, id, survival, size) } by {
    figures_are_right(forecast, factory, id, size)
  }

  proposal = forecast.proposal()
  cards = factory.cards().filter(card => card.order == id)
  underway = cards.filter(card => card.part.stage != :finished)
  finish_day = finish_day_of_order(factory, lineup, forecast, cards)

  status: Status = if forecast.lots.is_empty() {
    :not_started
  } else if by_size.all(figures => figures.finished >= figures.ordered) {
    :complete
  } else if by_size.any(figures => figures.missing > 0) {
    :short
  } else if underway.any(card => timing(factory, lineup, card) is :behind(_) | :missed) {
    :bath_trouble
  } else if finish_day is some(day) and day > order.due {
    :late
  } else {
    :covered
  }

  Standing {
    id,
    order,
    by_size,
    status,
    proposal,
    catch_up: if proposal is some(socks) and socks.total() > 0 {
      CatchUp(factory, id, socks, lineup)
    } else {
      none
    },
    finish_day,
    extra_socks_underway: underway
      .filter(card => factory.is_extra(id, card.id.lot))
      .sum(card => card.part.socks.total()),
    must_go_first: proposal is some(socks)
      and socks.total() > 0
      and catch_up.must_go_first(factory, id, socks, lineup),
  }
}

pub fn of_open_orders(factory: Factory, outlook: Outlook, today: Day) -> List<Standing> {
  lineup = Lineup(factory, today)
  var standings = List<Standing>()
  for id, order in factory.orders {
    if not order.is_closed { standings.push(Standing(factory, id, outlook, lineup)) }
  }

  standings.sorted_by(it => it.order.due)
}

pub fn Standing.missing_pairs(self) -> Int { @by_size.sum(figures => figures.missing) }

fn figures_for(forecast: Forecast, size: SockSize) -> SizeFigures {
  expected = forecast.expected(size)
  SizeFigures {
    size,
    ordered: forecast.order.pairs.at(size),
    finished: ledger.finished(forecast.lots, forecast.order.style, size).pairs(),
    expected: expected.pairs(),
    missing: forecast.missing_pairs(size),
    odd: expected.odd(),
  }
}

// The first day by which the cards that are due to be finished should make the order's pairs, so a
// spare lot doesn't hold it up. An order that's short goes by its last card.
fn finish_day_of_order(
  factory: Factory,
  lineup: Lineup,
  forecast: Forecast,
  cards: [Card],
) -> Day? {
  to_come = cards
    .filter(card => card.part.stage != :finished)
    .map(card => (finish_day_of(factory, lineup, card), card.part))
    .sorted_by(((day, _)) => day)

  var parts = cards.map(card => card.part).filter(part => part.stage == :finished)
  var last: Day? = none
  for (day, part) in to_come {
    if last is some(earlier) and earlier < day and forecast.is_met_by(parts) { break }
    parts.push(part)
    last = day
  }

  last
}

fn finish_day_of(factory: Factory, lineup: Lineup, card: Card) -> Day {
  // A bath may have been run ahead of its day.
  bath = card.part.bath
  bath_day = if factory.has_run(bath) { lineup.schedule.today } else { factory.baths[bath].day }
  lineup.finish_day(card, bath_day)
}

proof fn figures_are_right(forecast: Forecast, factory: Factory, id: Size, size: SockSize) {
  require forecast.is_for(factory, id)
  claim figures_for(forecast, size).is_right(factory, id, forecast.survival, size)

  by_hand.baths_exist(factory, id)
  expected_pairs_are_those_by_hand(forecast, factory, id, size)
}
