import ./catch_up { Way }
import ./changes { Change }
import ./fixtures { advance, first_part, medium, monday, order_of }
import ./ledger { Balance }
import ./standing

// Lots 101 and 102 are both booked on bath 0.
fn two_lots() -> Factory {
  var factory = Factory()
  factory.add_order(order_of(medium(50)))
  factory.start_lot(0, medium(100), :new_bath(monday + 3), monday)
  factory.start_lot(0, medium(12), :join(0), monday)
  factory
}

test "socks can't go into a bath that has already run" {
  var factory = two_lots()
  advance(edit factory, 102, [0])
  advance(edit factory, 101, [0, 0])
  expect not factory.has_run(0)

  advance(edit factory, 101, [0])
  expect factory.has_missed_bath(factory.lots[1].parts[0])
  expect advance(edit factory, 102, [0]) fails :bath_has_run
  expect factory.start_lot(0, medium(12), :join(0), monday) fails :bath_has_run
  expect factory.move_bath(0, monday + 9, monday) fails :bath_has_run

  factory.rebook(first_part(102), :new_bath(monday + 7), monday)
  advance(edit factory, 102, [0])
  expect factory.lots[1].parts[0].bath == 1
}

test "socks that were in the dyehouse when their bath ran were dyed in it" {
  var factory = two_lots()
  advance(edit factory, 102, [0, 0])
  advance(edit factory, 101, [0, 0, 0])
  expect factory.rebook(first_part(102), :new_bath(monday + 7), monday) fails :already_dyed
  advance(edit factory, 102, [0])
}

test "dyed socks can't be taken back to before their bath" {
  var factory = two_lots()
  advance(edit factory, 102, [0, 0])
  advance(edit factory, 101, [0, 0, 0])
  expect factory.take_back(102) fails :dyed_since
  expect factory.is_dyed(factory.lots[1].parts[0])

  // If the bath never ran, its count goes first.
  factory.take_back(101)
  factory.take_back(102)
  expect not factory.has_missed_bath(factory.lots[1].parts[0])
}

test "a count that sent no socks to the dyehouse can be taken back after the bath has run" {
  var factory = two_lots()
  advance(edit factory, 102, [0, 12])
  advance(edit factory, 101, [0, 0, 0])
  factory.take_back(102)
  expect factory.has_missed_bath(factory.lots[1].parts[0])
}

test "taking back a count doesn't let socks into a bath that they missed" {
  var factory = two_lots()
  if each(false, true) { advance(edit factory, 102, [0]) }
  advance(edit factory, 101, [0, 0, 0])
  factory.set_closed(0, each(false, true))
  expect factory.take_back(101) fails :missed_by(102)
  expect factory.has_missed_bath(factory.lots[1].parts[0])

  factory.rebook(first_part(102), :new_bath(monday + 7), monday)
  factory.take_back(101)
  expect not factory.has_run(0)
}

test "a count out of a bath can be taken back if another shows that the bath ran" {
  var factory = two_lots()
  advance(edit factory, 101, [0, 0])
  for part in [0, 1] {
    factory.count(
      PartId { lot: 101, part },
      Tally { good: medium(50), rejected: medium(0) },
      monday,
    )
  }

  factory.take_back(101)
  expect factory.is_dyed(factory.lots[0].parts[1])
  expect factory.take_back(101) fails :missed_by(102)
}

// This splits lot 101, and books the 30 socks that it leaves behind on bath 1.
fn split_over_two_baths(tally: Tally) -> Factory {
  var factory = two_lots()
  factory.count(first_part(101), tally, monday)
  factory.rebook(PartId { lot: 101, part: 1 }, :new_bath(monday + 7), monday)
  factory
}

test "taking back a count of rejects doesn't return a rebooked lot to a bath that has run" {
  var factory = split_over_two_baths(Tally { good: medium(0), rejected: medium(70) })
  advance(edit factory, 102, [0, 0, 0])
  factory.take_back(101)
  expect factory.lots[0].parts.map(part => (part.socks, part.bath)) == [(medium(100), 1)]
}

test "cards that are booked on two baths aren't joined until the planner has chosen one" {
  var factory = split_over_two_baths(Tally { good: medium(70), rejected: medium(0) })
  expect factory.take_back(101) fails :booked_apart

  factory.rebook(first_part(101), :join(1), monday)
  factory.take_back(101)
  expect factory.lots[0].parts.map(part => (part.socks, part.bath)) == [(medium(100), 1)]
}

test "a correction leaves the count's day, the cards' timing and the socks left behind" {
  var factory = split_over_two_baths(Tally { good: medium(60), rejected: medium(10) })
  before = copy factory.lots[0]
  expect factory.correct(101, medium(71)) fails :too_many_rejects(:medium)
  expect factory.correct(101, BySize(1, 0, 0)) fails :too_many_rejects(:small)
  expect factory.correct(102, medium(0)) fails :not_found

  factory.correct(101, medium(4))
  expect factory.lots[0].parts == [Part { ..before.parts[0], socks: medium(66) }, before.parts[1]]
  expect factory.lots[0].counts
    == [Count { ..before.counts[0], tally: Tally { good: medium(66), rejected: medium(4) } }]
}

test "a bath stays run when all of the socks that came out of it are corrected to rejects" {
  var factory = two_lots()
  advance(edit factory, 101, [0, 0, 0])
  factory.correct(101, medium(100))
  expect factory.has_run(0) and factory.has_missed_bath(factory.lots[1].parts[0])
}

test "a toe-closing count with no good socks can gain some until its card's bath has run" {
  var factory = two_lots()
  advance(edit factory, 102, [0, 0])
  factory.rebook(first_part(102), :new_bath(monday + 7), monday)
  factory.correct(102, medium(12))

  // The count was made on bath 0, but the card has left it.
  advance(edit factory, 101, [0, 0, 0])
  factory.correct(102, medium(5))
  expect factory.lots[1].parts[0].socks == medium(7)
    and not factory.is_dyed(factory.lots[1].parts[0])

  factory.correct(102, medium(12))
  advance(edit factory, factory.start_lot(0, medium(12), :join(1), monday), [0, 0, 0])
  expect factory.correct(102, medium(11)) fails :ran_without_them
}

test "only orders of one colour share a bath" {
  var factory = two_lots()
  navy = factory.add_order(order_of(medium(5), style: "Trail"))
  wine = factory.add_order(order_of(medium(5), shade: :wine))
  expect factory.start_lot(navy, medium(12), :join(0), monday) == 103
  expect factory.start_lot(wine, medium(12), :join(0), monday) fails :wrong_shade
}

test "once knitting has begun, an order's numbers can change but its style can't" {
  var factory = two_lots()
  factory.change_order(0, order_of(medium(60)))
  expect factory.change_order(0, order_of(medium(60), style: "Trail")) fails :already_knitted
  expect factory.change_order(0, order_of(medium(0))) fails :no_socks
  expect factory.orders == [order_of(medium(60))]
}

const in_wine = order_of(medium(50), shade: :wine)

test "an order's baths take its new colour, and nothing does if another edit is refused" {
  var factory = two_lots()
  factory.start_lot(0, medium(12), :new_bath(monday + 4), monday)
  factory.start_lot(factory.add_order(order_of(medium(5))), medium(12), :new_bath(monday), monday)
  advance(edit factory, 101, [3, 0])
  before = copy factory
  expect factory.change_order(0, Order { ..in_wine, style: "Trail" }) fails :already_knitted
  expect factory.change_order(0, Order { ..in_wine, customer: " " }) fails :unnamed
  expect factory == before

  factory.change_order(0, in_wine)
  expect factory.baths.map(bath => (bath.shade, bath.day))
    == [(:wine, monday + 3), (:wine, monday + 4), (:navy, monday)]
  expect factory.orders == [in_wine, before.orders[1]] and factory.lots == before.lots
}

test "an order with dyed socks keeps its colour, even if they were all rejected" {
  var factory = two_lots()
  factory.rebook(first_part(102), :new_bath(monday + 7), monday)
  advance(edit factory, 102, [0, 0, each(0, 12)])
  expect factory.change_order(0, in_wine) fails :colour_is_dyed(1)
  factory.change_order(0, order_of(medium(60)))

  // If that count never happened, they're only waiting in the dyehouse.
  factory.take_back(102)
  factory.change_order(0, in_wine)
}

// Lot 103 is another order's, and is on bath 0 too.
fn shared_by_two_orders() -> Factory {
  var factory = two_lots()
  other = factory.add_order(Order { ..order_of(medium(5)), customer: "Rui" })
  factory.start_lot(other, medium(12), :join(0), monday)
  factory
}

test "socks that were in the dyehouse when another order's came out fix their order's colour" {
  var factory = shared_by_two_orders()
  advance(edit factory, 102, [0, 0])
  advance(edit factory, 103, [0, 0, 0])
  expect factory.change_order(0, in_wine) fails :colour_is_dyed(0)
}

test "an order has to leave a shared bath before it changes colour, whatever the other lot's state" {
  var factory = shared_by_two_orders()
  rejects: List<List<sizes.Quantity>> = [[], [12], [0, 0], [0, 0, 0]]
  advance(edit factory, 103, rejects[each(0..4)])
  factory.set_closed(1, each(false, true))
  expect factory.change_order(0, in_wine) fails :shared_bath(0, 103, "Rui")

  factory.rebook(first_part(101), :new_bath(monday + 7), monday)
  expect factory.change_order(0, in_wine) fails :shared_bath(0, 103, "Rui")
  factory.rebook(first_part(102), :join(1), monday)
  factory.change_order(0, in_wine)
  expect factory.baths.map(bath => bath.shade) == [:navy, :wine]
}

test "a part with no socks doesn't hold its order on a shared bath, and comes back on its own" {
  var factory = shared_by_two_orders()
  factory.count(first_part(101), Tally { good: medium(0), rejected: medium(6) }, monday)
  factory.rebook(PartId { lot: 101, part: 1 }, :new_bath(monday + 7), monday)
  factory.rebook(first_part(102), :join(1), monday)
  if each(false, true) { advance(edit factory, 103, [0, 0, 0]) }
  factory.change_order(0, in_wine)
  expect factory.baths.map(bath => (bath.shade, bath.day))
    == [(:navy, monday + 3), (:wine, monday + 7), (:wine, monday + 3)]
  expect not factory.open_baths().has(2)

  factory.correct(101, medium(1))
  expect factory.cards_on(2).map(card => card.part.socks) == [medium(5)]
  expect Factory.from_saved(json.encode(factory)) == factory
}

test "a bath that only has an order's own rejects takes its new colour" {
  var factory = two_lots()
  advance(edit factory, 101, [100])
  factory.rebook(first_part(102), :new_bath(monday + 7), monday)
  factory.change_order(0, in_wine)
  expect factory.baths.map(bath => bath.shade) == [:wine, :wine]
  factory.take_back(101)
  expect factory.cards_on(0).map(card => card.part.socks) == [medium(100)]
}

test "a bath can only be put on a working day that hasn't gone" {
  var factory = two_lots()
  expect factory.move_bath(0, monday + 5, monday) fails :weekend
  expect factory.rebook(first_part(102), :new_bath(monday - 3), monday) fails :day_has_gone
  factory.move_bath(0, monday, monday)
  expect factory.baths == [Bath { shade: :navy, day: monday }]
}

test "a bath can be joined on its day, and after that only once its day has been changed" {
  var factory = two_lots()
  factory.start_lot(0, medium(12), :join(0), monday + 3)
  factory.rebook(first_part(103), :new_bath(monday + 7), monday + 3)
  expect factory.start_lot(0, medium(12), :join(0), monday + 4) fails :bath_day_gone
  expect factory.rebook(first_part(103), :join(0), monday + 4) fails :bath_day_gone

  // The socks that are booked on it can still go in.
  factory.count(first_part(102), Tally { good: medium(12), rejected: medium(0) }, monday + 4)
  factory.count(first_part(102), Tally { good: medium(12), rejected: medium(0) }, monday + 4)

  factory.move_bath(0, monday + 4, monday + 4)
  factory.rebook(first_part(103), :join(0), monday + 4)
}

test "only a lot that has never been counted can be removed, and its number isn't used again" {
  var factory = two_lots()
  advance(edit factory, 101, [0])
  expect factory.remove_lot(101) fails :already_counted
  factory.remove_lot(102)
  expect factory.start_lot(0, medium(12), :join(0), monday) == 103
}

// The first version of the page wrote this. Lot 101 was split at dyeing, and lot 102 had a count
// taken back and was rebooked.
const first_backup: Str = embed "first_backup.json"
const first_backup_day = 20_822

test "a board that the first version saved can still be read, and unwound" {
  var factory = Factory.from_saved(first_backup) else panic("it can't be read")
  for number in [102, 102, 102, 101, 101, 101] { factory.take_back(number) }
  expect factory.cards().map(card => (card.part.stage, card.part.socks))
    == [(:knitting, medium(100)), (:knitting, medium(12))]
}

test "a text is only read as a board if it has every member that a board is saved with" {
  names = ["orders", "baths", "lots", "pace", "is_sample", "next_lot"]
  saved = json.Tree.read_json(first_backup) else panic("it isn't JSON")
  var text = copy saved
  for name in names {
    if each(false, true) { _ = text.remove(name) }
  }

  expect (Factory.from_saved(text.json()) is not none) == (text == saved)
}

test "a backup is refused if it gives another bath to dyed socks that were left in the dyehouse" {
  card = `"medium":35,"large":0},"stage":"dyeing","since":20822,"bath":`
  expect Factory.from_saved(first_backup.replace("{card}0", "{card}1")) is none
}

// The copies of a text that have one of its numbers replaced.
fn with_each_number_as(number: Int, text: Str) -> List<Text> {
  var copies = List<Text>()
  for at in 1..text.size {
    if text[at - 1] != ':' or not text[at].is_digit() { continue }
    copies.push("{text[..at]}{number}{text[text.bytes.skip(at, digits)..]}")
  }

  copies
}

const digits = ascii_set("0123456789")

test "a backup with any one number changed is refused, or else can be used" {
  number = each(0, 1, 7, 103, -1, Int.max_value(), Int.min_value())
  copies = with_each_number_as(number, first_backup)
  readable = copies.filter_map(text => Factory.from_saved(text))
  expect readable.size < copies.size

  for saved in readable {
    var factory = copy saved
    for lot in reverse saved.lots {
      for _ in lot.counts {
        expect standing.of_open_orders(factory, :usual, first_backup_day).size == 1
        expect Balance(factory.lots).knitted == 112
        factory.take_back(lot.number)
      }
    }

    factory.start_lot(0, medium(12), :new_bath(first_backup_day), first_backup_day)
  }
}

test "a backup with any one number at its limit still opens after each change that it accepts" {
  number = each(999_999_999, 1_000_000_000, 2_000_000_000, -1_000_000_000)
  way = Way {
    dyeing: :alone,
    dyed_on: first_backup_day,
    finished_on: first_backup_day,
    made_late: [],
  }

  one_good = Tally { good: medium(1), rejected: medium(0) }
  tried: List<Change> = [
    :start_lot(0, medium(12), way),
    :start_lot(0, medium(12), way),
    :correct(101, medium(1)),
    :count(first_part(102), one_good),
    :count(PartId { lot: 101, part: 1 }, one_good),
    :take_back(102),
    :take_back(102),
    :take_back(102),
    :take_back(102),
    :rebook(first_part(102), :new_bath(first_backup_day)),
    :count(first_part(102), one_good),
  ]

  for text in with_each_number_as(number, first_backup) {
    var factory = Factory.from_saved(text) else continue
    for change in tried {
      factory = change.applied_to(copy factory, first_backup_day) catch _ { continue }
      expect Factory.from_saved(json.encode(factory)) == factory
    }
  }
}

test "a backup with a queue and any one number changed is refused, or else opens after changes" {
  number = each(0, 1, 100, 102, -1, 1_000_000_000, -1_000_000_000, Int.max_value(), Int.min_value())
  one_good = Tally { good: medium(1), rejected: medium(0) }
  var queued = two_lots()
  for change in [
    Change.set_pace(Pace { lines: 1 }),
    :count(first_part(101), one_good),
    :move_card(101, none),
  ] {
    queued = change.applied_to(queued, monday)
  }

  copies = with_each_number_as(number, json.encode(queued))
  readable = copies.filter_map(text => Factory.from_saved(text))
  expect readable.size < copies.size

  for saved in readable {
    var factory = copy saved
    for change in [
      Change.count(first_part(102), one_good),
      :move_card(102, none),
      :take_back(101),
      :take_back(102),
      :set_pace(Pace {}),
    ] {
      expect standing.of_open_orders(factory, :usual, monday + 1).size == 1
      factory = change.applied_to(copy factory, monday + 1) catch _ { continue }
      expect Factory.from_saved(json.encode(factory)) == factory
    }
  }
}

// These are from Unicode's lists of white space and of characters that aren't drawn.
const spaces = " \t\n\u{85}\u{a0}\u{1680}\u{2000}\u{2003}\u{2007}\u{2009}\u{200a}\u{2028}\u{202f}\u{205f}\u{3000}"
const unseen = "\u{1}\u{7f}\u{ad}\u{34f}\u{200b}\u{200c}\u{200d}\u{200e}\u{202a}\u{2060}\u{2066}\u{3164}\u{fe0f}\u{feff}"

// Each pick changes a space, adds one at an end, or puts an unseen character anywhere.
fn disguised(name: Str, picks: [(u8, u8)]) -> Text {
  var letters = " {name} ".chars.list()
  (blanks, hidden) = (spaces.chars.list(), unseen.chars.list())
  for (place, kind) in picks {
    at = Int(place) % letters.size
    if letters[at] == ' ' and kind % 2 == 0 {
      letters[at] = blanks[Int(kind / 2) % blanks.size]
    } else {
      letters.insert(at, hidden[Int(kind) % hidden.size])
    }
  }

  letters.map(letter => "{letter}").join("")
}

test "styles that look the same are one style, and ones that look different aren't" (
  first: List<(u8, u8)>,
  second: List<(u8, u8)>,
  was_tidied: Bool,
) {
  var factory = Factory()
  typed = disguised("Évora rib", first)
  saved = if was_tidied { factory.known_spelling(typed, none) } else { typed }
  factory.add_order(order_of(medium(1), style: saved))
  expect factory.known_spelling(disguised("ÉVORA  rib", second), none) == saved
  for other in ["Évorarib", "Evora rib", "Évora ri b"] {
    expect factory.known_spelling(disguised(other, second), none) != saved
  }

  expect factory.known_spelling(disguised("", second), none) == ""
}

test "a new style is saved without odd spaces, but keeps what joins or shapes its characters" {
  expect Factory().known_spelling("\u{200b}Es\u{feff}trela\u{a0} hi\u{ad}ker \u{200d}", none)
    == "Estrela hiker"
  for name in ["Rib \u{2764}\u{fe0f}", "\u{1f469}\u{200d}\u{1f52c} rib"] {
    expect Factory().known_spelling(name, none) == name
  }
}

test "on a board that has both styles, started orders keep theirs and new ones get the plain one" {
  styles = each(["Fine\u{a0}rib", "Fine rib"], ["Fine rib", "Fine\u{a0}rib"])
  var factory = Factory()
  for style in styles {
    factory.start_lot(
      factory.add_order(order_of(medium(1), style: style)),
      medium(12),
      :new_bath(monday),
      monday,
    )
  }

  for id, style in styles {
    expect factory.known_spelling(style, id) == style
    expect factory.known_spelling(style, none) == "Fine rib"
  }
}
