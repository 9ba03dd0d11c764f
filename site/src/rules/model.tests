// A slow model of the factory that follows each sock by itself. It's written from README.md, and
// calls none of the rules. Each change returns whether it should be accepted.
import ./factory { Bath, Booking, Order, PartId }
import ./shades { Shade }
import ./sizes { BySize, SockSize }
import ./workdays { Day }

// The stages are numbered from 0, and a rejected sock keeps the one that it was rejected at.
const toe_closing = 1
const dyeing = 2
pub const finished = 5

// `seen_at` has each count that it was on the card for, whether or not it was counted.
pub data Sock {
  order: Size,
  size: SockSize,
  card: PartId,
  booked_on: Size,
  dyed_in: Size? = none,
  stage: Int = 0,
  is_rejected: Bool = false,
  seen_at: List<Occasion> = [],
}

// A card is only counted once at each stage.
pub data Occasion { card: PartId, stage: Int }

// `split_off` is the card that was made for the socks that a count left behind.
pub data Entry { card: PartId, stage: Int, bath: Size, split_off: PartId? }

pub data Model {
  orders: List<Order> = [],
  baths: List<Bath> = [],
  socks: List<Sock> = [],
  entries: List<Entry> = [],
  next_lot: Int = 101,
  today: Day,
}

pub fn Model.on_card(self, card: PartId) -> List<Sock> {
  @socks.filter(sock => sock.card == card and not sock.is_rejected)
}

pub fn by_size(socks: [Sock]) -> BySize {
  BySize.from(size => socks.count(sock => sock.size == size))
}

fn Model.counts_out_of(self, bath: Size) -> Int {
  @entries.count(entry => entry.stage == dyeing and entry.bath == bath)
}

pub fn Model.has_run(self, bath: Size) -> Bool { @counts_out_of(bath) > 0 }

fn Model.is_to_come(self, bath: Size) -> Bool { not @has_run(bath) and @baths[bath].day >= @today }

// Day 0 was a Thursday.
fn Model.can_dye_on(self, day: Day) -> Bool { day >= @today and day % 7 is not 2 | 3 }

fn Model.book(edit self, order: Size, booking: Booking) -> Size? {
  shade = @orders[order].shade
  match booking {
    :join(bath) if @baths.get(bath)?.shade == shade and @is_to_come(bath) => bath
    :new_bath(day) if @can_dye_on(day) => {
      @baths.push(Bath { shade, day })
      @baths.size - 1
    }
    else => none
  }
}

pub fn Model.start(edit self, order: Size, socks: BySize, booking: Booking) -> Bool {
  booked_on = @book(order, booking) else return false
  card = PartId { lot: @next_lot, part: 0 }
  for size in SockSize.all {
    @socks.grow_by(socks.at(size), Sock { order, size, card, booked_on })
  }

  @next_lot += 1
  true
}

// In each size, the first socks are rejected, the next stay behind and the rest move on.
pub fn Model.count(edit self, card: PartId, rejected: Int, staying: Int) -> Bool {
  Sock { stage, booked_on, .. } = copy (@on_card(card).first() else return false)
  splits = @entries.count(entry => entry.card.lot == card.lot and entry.split_off is not none)
  new_card = PartId { ..card, part: splits + 1 }

  var after = copy self, seen = [0, 0, 0]
  for edit sock in after.socks {
    if sock.card != card or sock.is_rejected { continue }
    sock.seen_at.push(Occasion { card, stage })
    seen[Int(sock.size)] += 1
    if seen[Int(sock.size)] <= rejected {
      sock.is_rejected = true
    } else if seen[Int(sock.size)] <= rejected + staying {
      sock.card = new_card
    } else {
      sock.stage += 1
    }
  }

  (moved, stayed) = (after.on_card(card).size, after.on_card(new_card).size)
  if stage == finished or stayed == @on_card(card).size { return false }
  if stage == toe_closing and moved > 0 and @has_run(booked_on) { return false }

  self = after
  if stage == dyeing and not @has_run(booked_on) { @set_dye(booked_on, booked_on) }
  @entries.push(Entry {
    card,
    stage,
    bath: booked_on,
    split_off: if stayed > 0 { new_card } else { none },
  })

  true
}

// A bath dyes the socks that are waiting for it when it runs, and no others.
fn Model.set_dye(edit self, bath: Size, dyed_in: Size?) {
  for edit sock in @socks {
    if sock.stage >= dyeing and sock.booked_on == bath { sock.dyed_in = dyed_in }
  }
}

// Whether a sock was counted at this entry, which has to be its lot's last.
fn Entry.has(self, sock: Sock) -> Bool { sock.card == @card and sock.stage >= @stage }

pub fn Model.last_counted(self, lot: Int) -> List<Sock> {
  entry = @entries.last_where(it => it.card.lot == lot) else return []
  @socks.filter(sock => entry.has(sock))
}

// In each size, the first of the socks that were counted are rejected, and the rest are good.
pub fn Model.correct(edit self, lot: Int, rejected: BySize) -> Bool {
  entry = copy (@entries.last_where(it => it.card.lot == lot) else return false)
  counted = @last_counted(lot)
  if SockSize.all.any(size => rejected.at(size) > by_size(counted).at(size)) { return false }

  has_run = @has_run(counted[0].booked_on)
  gains_its_first = counted.all(sock => sock.is_rejected) and rejected.total() < counted.size
  if entry.stage == toe_closing and gains_its_first and has_run { return false }

  var seen = [0, 0, 0]
  for edit sock in @socks {
    if not entry.has(sock) { continue }
    seen[Int(sock.size)] += 1
    sock.is_rejected = seen[Int(sock.size)] <= rejected.at(sock.size)
    sock.stage = if sock.is_rejected { entry.stage } else { entry.stage + 1 }
    sock.dyed_in = if sock.stage >= dyeing and has_run { sock.booked_on } else { none }
  }

  true
}

pub fn Model.take_back(edit self, lot: Int) -> Bool {
  at = @entries.find_last_where(entry => entry.card.lot == lot) else return false
  Entry { card, stage, bath, split_off } = copy @entries[at]
  if stage < dyeing and @on_card(card).any(sock => sock.dyed_in is not none) { return false }
  reopens_bath = stage == dyeing and @counts_out_of(bath) == 1
  was_missed =
    @socks.any(sock => sock.booked_on == bath and sock.stage < dyeing and not sock.is_rejected)
  if reopens_bath and was_missed { return false }

  // The socks all come back together, and none that's on the floor may lose its booking.
  joined =
    @socks.filter(sock => (sock.card == card and sock.stage >= stage) or sock.card == split_off)
  on_floor = joined.filter(sock => not sock.is_rejected)
  booked_on = (on_floor.first() else joined[0]).booked_on
  if on_floor.any(sock => sock.booked_on != booked_on) { return false }
  for edit sock in @socks {
    if (sock.card == card and sock.stage >= stage) or sock.card == split_off {
      sock = Sock { ..sock, card, stage, is_rejected: false }
      _ = sock.seen_at.pop()
    }

    // The card's earlier rejects go with it, since a correction may make them good.
    if sock.card == card { sock.booked_on = booked_on }
  }

  @entries.remove(at)
  if reopens_bath { @set_dye(bath, none) }
  true
}

pub fn Model.remove(edit self, lot: Int) -> Bool {
  if @entries.any(entry => entry.card.lot == lot) { return false }
  before = @socks.size
  @socks.retain(sock => sock.card.lot != lot)
  @socks.size < before
}

pub fn Model.rebook(edit self, card: PartId, booking: Booking) -> Bool {
  here = @on_card(card)
  if here.any(sock => sock.dyed_in is not none) { return false }
  bath = @book(here[0].order, booking) else return false
  for edit sock in @socks {
    if sock.card == card { sock.booked_on = bath }
  }

  true
}

pub fn Model.move_bath(edit self, bath: Size, day: Day) -> Bool {
  if bath >= @baths.size or @has_run(bath) or not @can_dye_on(day) { return false }
  @baths[bath].day = day
  true
}

// No sock that has been dyed, and no other order's, ever gets the new colour.
pub fn Model.recolour(edit self, order: Size, shade: Shade) -> Bool {
  if shade == @orders[order].shade { return true }
  own = @socks.filter(sock => sock.order == order)
  taken = Set.of(@socks.filter(sock => sock.order != order).map(sock => sock.booked_on))
  sharing = own.filter(sock => taken.has(sock.booked_on))
  if own.any(sock => sock.dyed_in is not none) { return false }
  if sharing.any(sock => not sock.is_rejected) { return false }

  // Parts that only have rejects leave a shared bath, each for a new one on the same day.
  for (lot, part, bath) in Set.of(
    sharing.map(it => (it.card.lot, it.card.part, it.booked_on)).sorted()
  ) {
    @baths.push(Bath { shade, day: @baths[bath].day })
    for edit sock in @socks {
      if sock.card == PartId { lot, part } { sock.booked_on = @baths.size - 1 }
    }
  }

  for sock in @socks {
    if sock.order == order { @baths[sock.booked_on].shade = shade }
  }

  @orders[order].shade = shade
  true
}

// Socks that have missed their baths are expected to share another, which is none here.
pub fn Model.expected_bath(self, sock: Sock) -> Size? {
  if sock.stage < dyeing and @has_run(sock.booked_on) { none } else { sock.booked_on }
}

// Returns the pairs and the odd socks.
pub fn pair_one_by_one(socks: [Sock]) -> (Int, Int) {
  var waiting = List<Sock>(), pairs = 0
  for sock in socks {
    if waiting.find_where(other => other.size == sock.size and other.dyed_in == sock.dyed_in)
        is some(at) {
      waiting.remove(at)
      pairs += 1
    } else {
      waiting.push(sock)
    }
  }

  (pairs, waiting.size)
}

// The socks that a stage's loss goes by. A count waits for every sock that it left there.
pub fn Model.counted_at(self, stage: Int) -> List<Sock> {
  still_there = @socks.filter(sock => sock.stage == stage and not sock.is_rejected)
  waiting = Set.of(still_there.flat_map(sock => sock.seen_at))
  @socks.filter(
    sock => sock.seen_at.last_where(it => it.stage == stage) is some(count)
      and not waiting.has(count)
  )
}

// The share of a style's socks that are expected to get through a stage.
pub fn Model.pass_rate(self, style: Str, stage: Int) -> F64 {
  counted = @counted_at(stage)
  for sample in [counted.filter(sock => @orders[sock.order].style == style), counted] {
    if sample.size >= 100 {
      return F64(sample.count(sock => sock.stage > stage)) / F64(sample.size)
    }
  }

  0.98
}
