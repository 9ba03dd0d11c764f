// Whether a new lot can catch its order's dye bath, and what else can be done.
import ./by_hand
import ./factory { Card, Factory }
import ./lineup { Lineup, Turn }
import ./refusals { Refusal }
import ./schedule { Job, Schedule }
import ./sizes { BySize }
import ./workdays { Day }

pub type Dyeing =
  | share(bath: Size)  // It catches the bath that the rest of its order is booked on.
  | hold(bath: Size)   // That bath is put off until the lot is ready.
  | join(bath: Size)   // It goes into another order's bath of the same colour.
  | alone              // It gets a new bath.

// One way to get a new lot dyed. `made_late` has the orders whose other lots it would push past
// their due day, or further past it.
pub data Way {
  key dyeing: Dyeing,
  dyed_on: Day,
  finished_on: Day,
  made_late: List<Size>,
  turn: Turn = :last,
}

pub type Race =
  | in_time(bath: Size, days_to_spare: Int)
  | too_late(bath: Size, days: Int)
  | already_run(bath: Size)
  | no_bath

pub data CatchUp { race: Race, ways: List<Way>, best: Way }

data NewLot { order: Size, job: Job, turn: Turn, days_to_wait: Int }

// A new bath is put `days_to_wait` after the lot is ready, which gives others time to catch it.
pub fn CatchUp.new(
  factory: Factory,
  order: Size,
  socks: BySize,
  lineup: Lineup,
  days_to_wait: Int = 0,
  turn: Turn = :last,
) -> CatchUp {
  schedule = lineup.schedule
  lot = NewLot { order, job: lineup.new_job(socks, turn), turn, days_to_wait }
  race = race_for(factory, order, schedule, lot.job)
  ways = choices(factory, order, race, schedule.ready_day(lot.job), schedule.today)
    .map(dyeing => lot.way(factory, lineup, dyeing))
  CatchUp { race, best: best_of(ways, factory.orders[order].due), ways }
}

// Whether a new lot would miss its order's bath by waiting its turn, and catch it by going first.
pub fn must_go_first(factory: Factory, order: Size, socks: BySize, lineup: Lineup) -> Bool {
  if lineup.has_free_line() { return false }
  (waiting, first) = (lineup.new_job(socks, :last), lineup.new_job(socks, :first))
  race_for(factory, order, lineup.schedule, waiting) is :too_late(_, _)
    and race_for(factory, order, lineup.schedule, first) is :in_time(_, _)
}

// If an order has several baths to come, the race is for the first that can be caught.
fn race_for(factory: Factory, order: Size, schedule: Schedule, job: Job) -> Race {
  claim if result is :in_time(bath, days) {
    not factory.has_run(bath) and 0 <= days == schedule.days_to_spare(job, factory.baths[bath].day)
  }

  // Nobody is told that it's too late while one of the order's baths can still be caught.
  claim every bath in factory.baths_for(order) {
    if not factory.has_run(bath) and schedule.days_to_spare(job, factory.baths[bath].day) >= 0 {
      result is :in_time(_, _)
    }
  }

  // An order only has no bath if none of its socks are booked on one, and none has come out of one.
  claim (result is :no_bath) == every part in by_hand.parts_of(factory, order) {
    part.socks.total() == 0 and not part.stage.is_after_dyeing()
  }

  baths = factory.baths_for(order)
  prove every part in by_hand.parts_of(factory, order) {
    (part.socks.total() == 0 and not part.stage.is_after_dyeing()) or baths.has(part.bath)
  }

  prove if baths.first() is some(first) { baths.has(first) }

  var race = Race.no_bath
  for at, bath in baths {
    invariant (race is :no_bath) == (at == 0)

    if factory.has_run(bath) {
      if race is not :too_late(_, _) { race = :already_run(bath) }
      continue
    }

    spare = schedule.days_to_spare(job, factory.baths[bath].day)
    if spare >= 0 { return :in_time(bath, spare) }
    race = :too_late(bath, -spare)
  }

  race
}

// Those that keep the order in one shade come first, and a bath of its own, which costs most, is
// last.
fn choices(factory: Factory, order: Size, race: Race, ready: Day, today: Day) -> List<Dyeing> {
  var found = List<Dyeing>()
  if race is :in_time(bath, _) { found.push(:share(bath)) }
  if race is :too_late(bath, _) and not factory.has_day_gone(bath, today) {
    found.push(:hold(bath))
  }

  for other in factory.open_baths() {
    suits = factory.baths[other].shade == factory.orders[order].shade
      and factory.baths[other].day >= ready
    if suits and not found.has(:share(other)) { found.push(:join(other)) }
  }

  found.push(:alone)
  found
}

fn NewLot.way(self, factory: Factory, lineup: Lineup, dyeing: Dyeing) -> Way {
  schedule = lineup.schedule
  dyed_on = match dyeing {
    :share(bath) | :join(bath) => factory.baths[bath].day
    :hold(_) => schedule.ready_day(@job)
    :alone => workdays.plus(schedule.ready_day(@job), @days_to_wait)
  }

  held: List<Card> = if dyeing is :hold(bath) {
    @cards_held(factory, bath, dyed_on, schedule.today)
  } else {
    []
  }

  Way {
    dyeing,
    dyed_on,
    finished_on: schedule.finish_day(@job, dyed_on),
    made_late: made_late(factory, lineup, held, dyed_on),
    turn: @turn,
  }
}

// The cards that would wait for a bath that's held until `day`. If this lot goes first, one that it
// pushes past that day would miss the bath anyway, so the bath isn't blamed for it.
fn NewLot.cards_held(self, factory: Factory, bath: Size, day: Day, today: Day) -> List<Card> {
  booked = factory.open_cards_on(bath)
  if @turn == :last { return booked }
  behind = @lineup_behind(factory, today) else return booked
  booked.filter(card => behind.ready_day(card) <= day)
}

// The queue once this lot has gone first, which is the same whichever bath it has. It's none if the
// lot can't be started.
fn NewLot.lineup_behind(self, take factory: Factory, today: Day) -> Lineup? {
  number = factory.start_lot(@order, @job.socks, :new_bath(workdays.next(today)), today) catch _ {
    return none
  }

  factory.knit_first(number)
  factory.hand_out_lines(today)
  Lineup(factory, today)
}

// The orders that would be late, or later than they are, if these cards were dyed on this day.
pub fn made_late(factory: Factory, lineup: Lineup, cards: [Card], day: Day) -> List<Size> {
  var orders = List<Size>()
  for card in cards {
    if orders.has(card.order) { continue }
    as_booked = lineup.finish_day(card, factory.baths[card.part.bath].day)
    limit = max(factory.orders[card.order].due, as_booked)
    if lineup.finish_day(card, day) > limit { orders.push(card.order) }
  }

  orders
}

// The first of the ways that make no other lot late, and that are on time or else the least late.
fn best_of(ways: [Way], due: Day) -> Way {
  ways.min_by(way => (way.made_late.size, max(due, way.finished_on)))
    else panic("a lot can always be dyed alone")
}

// Starts the lot, and returns its number. If any of this is refused, none of it is done.
pub fn Way.start(
  self,
  edit factory: Factory,
  order: Size,
  socks: BySize,
  today: Day,
) -> ignorable Int {
  var changed = copy factory
  if @dyeing is :hold(held) {
    if factory.has_day_gone(held, today) { fail Refusal.bath_day_gone }
    changed.move_bath(held, @dyed_on, today)
  }

  number = match @dyeing {
    :share(bath) | :hold(bath) | :join(bath) => changed.start_lot(order, socks, :join(bath), today)
    :alone => changed.start_lot(order, socks, :new_bath(@dyed_on), today)
  }

  if @turn == :first { changed.knit_first(number) }
  factory = changed
  number
}
