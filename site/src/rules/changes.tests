// Plays random changes against a model that follows each sock by itself.
import json
import ./catch_up { CatchUp }
import ./fixtures { monday, order_of }
import ./ledger { Balance }
import ./losses { Outlook }
import ./sizes { SockSize }
import ./standing { Standing }

type Pick = Int where 0 <= it <= 9
type Few = Int where 1 <= it <= 150

type Step =
  | start(order: Pick, small: Few, large: Few, way: Pick)
  | count(card: Pick, rejected: Pick, staying: Pick)
  | count_to_the_end(card: Pick, rejected: Pick)
  | rebook(card: Pick)

// `stages_passed` is 5 for a good sock. `bath` is noted as the sock comes out of the dye.
data Sock {
  order: Size,
  size: SockSize,
  card: PartId,
  stages_passed: Int = 0,
  is_rejected: Bool = false,
  bath: Size? = none,
}

type Game { factory: Factory, socks: List<Sock> = [] }

fn play(steps: [Step]) -> Game {
  var game = Game { factory: Factory() }
  for style in ["Rib", "Trail"] {
    game.factory.add_order(order_of(BySize(60, 0, 45), style: style))
  }

  game.start(0, BySize(101, 0, 7), 0)
  for step in steps { game.take_step(step) }
  game
}

fn Game.take_step(edit self, step: Step) {
  match step {
    :start(order, small, large, way) => @start(order % 2, BySize(small, 0, large), way)
    :count(card, rejected, staying) => @count(@pick(card) else return, rejected, staying)
    :count_to_the_end(card, rejected) => {
      id = @pick(card) else return
      for _ in 0..5 { @count(id, rejected, 0) }
    }
    :rebook(card) => _ = @make(:rebook(@pick(card) else return, :new_bath(monday + 3)))
  }
}

fn Game.pick(self, card: Pick) -> PartId? {
  cards = @factory.cards()
  if cards.is_empty() { none } else { cards[card % cards.size].id }
}

fn Game.make(edit self, change: Change) -> Bool {
  @factory = change.applied_to(copy @factory, monday) catch _ { return false }
  true
}

fn Game.start(edit self, order: Size, socks: BySize, way: Pick) {
  ways = CatchUp(@factory, order, socks, monday).ways
  lot = ways[way % ways.size].start(edit @factory, order, socks, monday)
  for size in SockSize.all {
    @socks.grow_by(socks.at(size), Sock { order, size, card: PartId { lot, part: 0 } })
  }
}

// In each size, the first socks are rejected, the next stay behind and the rest move on.
fn Game.count(edit self, id: PartId, rejected: Pick, staying: Pick) {
  parts = copy (@factory.lot(id.lot) else panic("no such lot")).parts
  here = BySize.from(
    size => @socks.count(sock => sock.card == id and sock.size == size and not sock.is_rejected)
  )
  tally = Tally {
    good: BySize.from(size => max(0, here.at(size) - rejected - staying)),
    rejected: BySize.from(size => min(rejected, here.at(size))),
  }

  if not @make(:count(id, tally)) { return }

  var seen = [0, 0, 0]
  for edit sock in @socks {
    if sock.card != id or sock.is_rejected { continue }
    seen[Int(sock.size)] += 1
    if seen[Int(sock.size)] <= rejected {
      sock.is_rejected = true
    } else if seen[Int(sock.size)] <= rejected + staying {
      sock.card.part = parts.size
    } else {
      sock.stages_passed += 1
      if sock.stages_passed == 3 { sock.bath = parts[id.part].bath }
    }
  }
}

// Returns the pairs and the odd socks.
fn pair_one_by_one(socks: [Sock]) -> (Int, Int) {
  var waiting = List<Sock>(), pairs = 0
  for sock in socks {
    if waiting.find_where(other => other.size == sock.size and other.bath == sock.bath)
        is some(at) {
      waiting.remove(at)
      pairs += 1
    } else {
      waiting.push(sock)
    }
  }

  (pairs, waiting.size)
}

test "the totals, the pairs and the odd socks are those of the model" (steps: List<Step>) {
  game = play(steps)
  good = game.socks.filter(sock => sock.stages_passed == 5)
  balance = Balance(game.factory.lots)
  expect (balance.knitted, balance.good) == (game.socks.size, good.size)
  expect balance.rejected == game.socks.count(sock => sock.is_rejected)

  for order in 0..2 {
    shelves = ledger.shelves(game.factory).filter(shelf => shelf.order == order)
    expect pair_one_by_one(good.filter(sock => sock.order == order))
      == (shelves.sum(shelf => shelf.pairs), shelves.count(shelf => shelf.has_odd_sock))
  }
}

test "a forecast lies between the finished pairs and what the socks could make" (
  steps: List<Step>,
  outlook: Outlook,
) {
  game = play(steps)
  for line in Standing(game.factory, 0, outlook, monday).lines {
    left =
      game.socks.count(sock => sock.order == 0 and sock.size == line.size and not sock.is_rejected)
    expect line.finished <= line.expected and 2 * line.expected + line.odd <= left
  }
}

test "every way that's offered can be taken, catches its bath and ends the shortfall" (
  steps: List<Step>,
  outlook: Outlook,
  days: Pick,
) {
  (before, today) = (play(steps).factory, monday + days)
  short = Standing(before, 0, outlook, today)
  (some(socks), some(plan)) = (short.proposal, short.catch_up) else return
  expect plan.best.made_late.is_empty()

  for way in plan.ways {
    after = Change.start_lot(0, socks, way).applied_to(before, today)
    expect Standing(after, 0, outlook, today).proposal == BySize {}
    expect standing.timing(after, after.lots[before.lots.size].parts[0], today) is :on_time(_)
  }
}

test "any factory can be saved and read back" (steps: List<Step>) {
  played = play(steps).factory
  expect json.try_decode<Factory>(json.encode(played)) == played
}
