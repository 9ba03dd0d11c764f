// A slow model of the knitting lines, which works a day at a time. It's written from README.md, and
// calls none of the rules. It's told of each change once the model of the socks has made it.
import ./changes { Change }
import ./model { Model }
import ./workdays { Day }

// `had` has the days on a line of each card that the lot has had in knitting, with the latest last.
// It's -1 if the socks that were counted off a card have taken up today.
pub data Knit { lot: Int, order: Size, socks: Int, had: List<Int> = [0], is_running: Bool = true }

// `knits` keeps the lots that have left the queue too, since they may come back.
pub data QueueModel { knits: List<Knit> = [], lines: Int? = none, daily: Int = 600 }

pub data Stint { lot: Int, waits_until: Day?, last_day: Day }

// Day 0 was a Thursday.
fn is_weekday(day: Day) -> Bool { day % 7 is not 2 | 3 }

fn QueueModel.days_for(self, socks: Int) -> Int { (socks + @daily - 1) / @daily }

fn Knit.days_had(self) -> Int { @had[@had.size - 1] }

fn Knit.is_queued(self, model: Model) -> Bool { @socks > 0 and not model.orders[@order].is_closed }

pub fn QueueModel.work_on(edit self, day: Day) {
  for edit knit in @knits {
    if knit.is_running and is_weekday(day) { knit.had = knit.had.map(days => days + 1) }
  }
}

pub fn QueueModel.follow(edit self, change: Change, model: Model) {
  match change {
    :set_pace(pace) => {
      @lines = pace.lines
      @daily = pace.knitting
    }
    :start_lot(order, socks, way) => {
      knit = Knit { lot: model.next_lot - 1, order, socks: socks.total() }
      @knits.insert(if way.turn == :first { 0 } else { @knits.size }, knit)
    }
    :remove_lot(lot) => @knits.retain(knit => knit.lot != lot)
    :reopen_order(order) =>
      @knits = @knits.filter(it => it.order != order) + @knits.filter(it => it.order == order)
    :move_card(lot, above) => {
      moved = @knits.remove(@place_of(lot))
      @knits.insert(above.map(other => @place_of(other)) else @knits.size, moved)
    }
    :count(id, _) => @recount(id.lot, model)
    :take_back(lot) => @recount(lot, model)
    else => {}
  }

  var busy = 0
  for edit knit in @knits {
    if knit.is_queued(model) and busy < (@lines else Int.max_value()) {
      busy += 1
      knit.is_running = true
    } else if knit.socks > 0 and @lines is not none {
      knit.is_running = false
      knit.had = knit.had.map(days => max(0, days))
    }
  }
}

fn QueueModel.place_of(self, lot: Int) -> Size {
  @knits.find_where(knit => knit.lot == lot) else panic("no such lot")
}

// A lot has fewer socks in knitting after a count, and more after one is taken back.
fn QueueModel.recount(edit self, lot: Int, model: Model) {
  at = @place_of(lot)
  before = copy @knits[at]
  socks =
    model.socks.count(sock => sock.card.lot == lot and sock.stage == 0 and not sock.is_rejected)
  @knits[at].socks = socks
  if socks < before.socks {
    days_taken = @days_for(before.socks) - @days_for(socks)
    least = if before.is_running and is_weekday(model.today) { -1 } else { 0 }
    @knits[at].had.push(max(least, before.days_had() - days_taken))
  } else if socks > before.socks {
    _ = @knits[at].had.pop()
    if before.socks == 0 {
      returned = @knits.remove(at)
      @knits.insert(0, returned)
    }
  }
}

// Each working day, the top cards that aren't done have a line each.
pub fn QueueModel.forecast(self, model: Model) -> List<Stint> {
  queued = @knits.filter(knit => knit.is_queued(model))
  var stints = queued.map(knit => Stint { lot: knit.lot, waits_until: none, last_day: model.today })
  var needs = queued.map(knit => max(1, @days_for(knit.socks) - knit.days_had()))
  var day = model.today
  while needs.any(days => days > 0) {
    var free = if is_weekday(day) { @lines else queued.size } else { 0 }
    for place, knit in queued {
      if needs[place] == 0 or free == 0 { continue }
      if not knit.is_running and stints[place].waits_until is none {
        stints[place].waits_until = day
      }

      stints[place].last_day = day
      needs[place] -= 1
      free -= 1
    }

    day += 1
  }

  stints
}
