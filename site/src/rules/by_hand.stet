// An order's figures as a planner would work them out from the cards, one bath at a time. The
// claims compare the code with these, so they don't use its piles, its kinds or its forecast.
import ./factory { Factory }
import ./losses { Survival, whole }
import ./lots { Part }
import ./sizes { SockSize }

pub spec fn parts_of(factory: Factory, order: Size) -> [Part] {
  factory.lots.filter(lot => lot.order == order).flat_map(lot => lot.parts)
}

// So a sum over the factory's baths leaves out no part.
pub proof fn baths_exist(factory: Factory, order: Size) {
  claim every part in parts_of(factory, order) { part.bath < factory.baths.size }
}

pub spec fn finished_socks(parts: [Part], size: SockSize, bath: Int?) -> Int {
  parts.sum(part => if part.stage == :finished and bath == part.bath {
    part.socks.at(size)
  } else {
    0
  })
}

pub spec fn finished_pairs(factory: Factory, order: Size, size: SockSize) -> Int {
  range_list(0, factory.baths.size)
    .sum(bath => finished_socks(parts_of(factory, order), size, bath) / 2)
}

// A bath of none stands for the socks that have missed theirs.
pub spec fn expected_millionths(
  factory: Factory,
  order: Size,
  survival: Survival,
  size: SockSize,
  bath: Int?,
) -> Int {
  parts_of(factory, order).sum(part => {
    is_in_bath = if factory.has_missed_bath(part) { bath is none } else { bath == part.bath }
    if is_in_bath { part.socks.at(size) * survival.from(part.stage) } else { 0 }
  })
}

// Only a bath's total is rounded down.
pub spec fn expected_pairs(
  factory: Factory,
  order: Size,
  survival: Survival,
  size: SockSize,
) -> Int {
  range_list(0, factory.baths.size)
      .sum(bath => expected_millionths(factory, order, survival, size, bath) / whole / 2)
    + expected_millionths(factory, order, survival, size, none) / whole / 2
}
