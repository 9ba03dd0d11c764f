// An order's figures as a planner would work them out from the cards, one bath at a time. The
// claims compare the code with these, so they don't use its piles, its kinds or its forecast.
import ./factory { Factory }
import ./losses { Survival }
import ./lots { Part }
import ./sizes { SockSize }

pub spec fn parts_of(factory: Factory, order: Size) -> [Part] {
  factory.lots.filter(lot => lot.order == order).flat_map(lot => lot.parts)
}

pub spec fn finished_socks(parts: [Part], size: SockSize, bath: Int?) -> Int {
  parts.sum(part => if part.stage == :finished and bath == part.bath {
    part.socks.at(size)
  } else {
    0
  })
}

pub spec fn finished_pairs(factory: Factory, order: Size, size: SockSize) -> Int {
  range_list(0, factory.baths.size)
    .sum(bath => finished_socks(parts_of(factory, order), size, bath) / 2)
}
