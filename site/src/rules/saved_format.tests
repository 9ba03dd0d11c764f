import ./catch_up { Way }
import ./changes { Change }
import ./fixtures { first_backup, first_backup_day, first_part, medium, monday, two_lots }
import ./ledger { Balance }
import ./standing

test "a board that the first version saved can still be read, and unwound" {
  var factory = Factory.from_saved(first_backup) else panic("it can't be read")
  for number in [102, 102, 102, 101, 101, 101] { factory.take_back(number) }
  expect factory.cards().map(card => (card.part.stage, card.part.socks))
    == [(:knitting, medium(100)), (:knitting, medium(12))]
}

test "a text is only read as a board if it has every member that a board is saved with" {
  names = ["orders", "baths", "lots", "pace", "is_sample", "next_lot"]
  saved = json.Tree.read_json(first_backup) else panic("it isn't JSON")
  var text = copy saved
  for name in names {
    if each(false, true) { _ = text.remove(name) }
  }

  expect (Factory.from_saved(text.json()) is not none) == (text == saved)
}

test "a backup is refused if it gives another bath to dyed socks that were left in the dyehouse" {
  card = `"medium":35,"large":0},"stage":"dyeing","since":20822,"bath":`
  expect Factory.from_saved(first_backup.replace("{card}0", "{card}1")) is none
}

// The copies of a text that have one of its numbers replaced.
fn with_each_number_as(number: Int, text: Str) -> List<Text> {
  var copies = List<Text>()
  for at in 1..text.size {
    if text[at - 1] != ':' or not text[at].is_digit() { continue }
    copies.push("{text[..at]}{number}{text[text.bytes.skip(at, digits)..]}")
  }

  copies
}

const digits = ascii_set("0123456789")

test "a backup with any one number changed is refused, or else can be used" {
  number = each(0, 1, 7, 103, -1, Int.max_value(), Int.min_value())
  copies = with_each_number_as(number, first_backup)
  readable = copies.filter_map(text => Factory.from_saved(text))
  expect readable.size < copies.size

  for saved in readable {
    var factory = copy saved
    for lot in reverse saved.lots {
      for _ in lot.counts {
        expect standing.of_open_orders(factory, :usual, first_backup_day).size == 1
        expect Balance(factory.lots).knitted == 112
        factory.take_back(lot.number)
      }
    }

    factory.start_lot(0, medium(12), :new_bath(first_backup_day), first_backup_day)
  }
}

test "a backup with any one number at its limit still opens after each change that it accepts" {
  number = each(999_999_999, 1_000_000_000, 2_000_000_000, -1_000_000_000)
  way = Way {
    dyeing: :alone,
    dyed_on: first_backup_day,
    finished_on: first_backup_day,
    made_late: [],
  }

  one_good = Tally { good: medium(1), rejected: medium(0) }
  tried: List<Change> = [
    :start_lot(0, medium(12), way),
    :start_lot(0, medium(12), way),
    :correct(101, medium(1)),
    :count(first_part(102), one_good),
    :count(PartId { lot: 101, part: 1 }, one_good),
    :take_back(102),
    :take_back(102),
    :take_back(102),
    :take_back(102),
    :rebook(first_part(102), :new_bath(first_backup_day)),
    :count(first_part(102), one_good),
  ]

  for text in with_each_number_as(number, first_backup) {
    var factory = Factory.from_saved(text) else continue
    for change in tried {
      factory = change.applied_to(copy factory, first_backup_day) catch _ { continue }
      expect Factory.from_saved(json.encode(factory)) == factory
    }
  }
}

test "a backup with a queue and any one number changed is refused, or else opens after changes" {
  number = each(0, 1, 100, 102, -1, 1_000_000_000, -1_000_000_000, Int.max_value(), Int.min_value())
  one_good = Tally { good: medium(1), rejected: medium(0) }
  var queued = two_lots()
  for change in [
    Change.set_pace(Pace { lines: 1 }),
    :count(first_part(101), one_good),
    :move_card(101, none),
  ] {
    queued = change.applied_to(queued, monday)
  }

  copies = with_each_number_as(number, json.encode(queued))
  readable = copies.filter_map(text => Factory.from_saved(text))
  expect readable.size < copies.size

  for saved in readable {
    var factory = copy saved
    for change in [
      Change.count(first_part(102), one_good),
      :move_card(102, none),
      :take_back(101),
      :take_back(102),
      :set_pace(Pace {}),
    ] {
      expect standing.of_open_orders(factory, :usual, monday + 1).size == 1
      factory = change.applied_to(copy factory, monday + 1) catch _ { continue }
      expect Factory.from_saved(json.encode(factory)) == factory
    }
  }
}
