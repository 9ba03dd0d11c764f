// The days and the small factories that tests share.
import ./factory { Factory, Order, PartId }
import ./lots { Tally }
import ./shades { Shade }
import ./sizes { BySize, Quantity }

// This is 1 March 2027, which is also the day that a page test's clock starts on.
pub const monday = 20_878
pub const tuesday = monday + 1
pub const wednesday = monday + 2
pub const thursday = monday + 3
pub const friday = monday + 4

pub fn medium(quantity: Quantity) -> BySize { BySize(0, quantity, 0) }

pub fn order_of(
  pairs: BySize,
  style: Str = "Rib",
  shade: Shade = :navy,
  due: Int = monday + 11,
) -> Order {
  Order { customer: "Loja", style, shade, pairs, due }
}

pub fn first_part(lot: Int) -> PartId { PartId { lot, part: 0 } }

// Counts a lot's first part through a stage for each entry, rejecting that many medium socks.
pub fn advance(edit factory: Factory, lot: Int, rejects: [Quantity]) {
  for rejected in rejects {
    socks = copy (factory.lot(lot) else panic("no such lot")).parts[0].socks
    good = BySize { ..socks, medium: socks.medium - rejected }
    factory.count(first_part(lot), Tally { good, rejected: medium(rejected) }, monday)
  }
}

// Lots 101 and 102 are both booked on bath 0.
pub fn two_lots() -> Factory {
  var factory = Factory()
  factory.add_order(order_of(medium(50)))
  factory.start_lot(0, medium(100), :new_bath(monday + 3), monday)
  factory.start_lot(0, medium(12), :join(0), monday)
  factory
}

// The first version of the page wrote this. Lot 101 was split at dyeing, and lot 102 had a count
// taken back and was rebooked.
pub const first_backup: Str = embed "first_backup.json"
pub const first_backup_day = 20_822
