// Changes the colour of an order that may have lots.
part of factory

// An order's baths change colour with it, so they can't have run, or have another order's parts.
fn Factory.recolour(edit self, order: Size, shade: Shade) {
  @check_recolour(order)
  @rebook_empty_parts(order)
  @recolour_with_baths(order, shade)
}

fn Factory.check_recolour(self, order: Size) {
  claim succeeds == @can_recolour(order)

  for lot in @lots {
    if lot.order == order and lot.parts.first_where(part => @has_had_dye(part)) is some(dyed) {
      fail Refusal.colour_is_dyed(dyed.bath)
    }
  }

  prove every lot in @lots {
    lot.order != order or every part in lot.parts { not @has_had_dye(part) }
  }

  shared = @baths_by_owner(order).others
  for at, lot in @lots {
    invariant every done in @lots[..at] {
      done.order != order
        or every part in done.parts { part.socks.total() == 0 or not shared.has(part.bath) }
    }

    if lot.order != order { continue }
    bath = lot.parts.first_where(part => part.socks.total() > 0 and shared.has(part.bath))?.bath
      else continue
    other = @lots.first_where(it => it.order != order and it.parts.any(part => part.bath == bath))
      else panic("a shared bath has another order's lot")
    fail Refusal.shared_bath(bath, other.number, @orders[other.order].customer)
  }
}

fn Factory.recolour_with_baths(edit self, order: Size, shade: Shade) {
  proved require every bath: Size {
    not (@has_part_on(order, bath) and @has_others_on(order, bath))
  }

  own = @baths_by_owner(order).own
  @baths = List.filled_by(@baths.size, bath => if own.has(bath) {
    Bath { ..@baths[bath], shade }
  } else {
    @baths[bath]
  })

  @orders[order].shade = shade
}

data BathsByOwner { own: Set<Size>, others: Set<Size> }

// The baths that this order's parts are on, and those that other orders' are on.
fn Factory.baths_by_owner(self, order: Size) -> BathsByOwner {
  claim every bath: Size { result.own.has(bath) == @has_part_on(order, bath) }
  claim every bath: Size { result.others.has(bath) == @has_others_on(order, bath) }

  var own = Set<Size>(), others = Set<Size>()
  for lot in @lots {
    for part in lot.parts {
      if lot.order == order { own.add(part.bath) } else { others.add(part.bath) }
    }
  }

  BathsByOwner { own, others }
}

// A part with no socks has no card, so the planner can't rebook it. But it may get its socks back,
// so one that shares its bath with another order gets its own, on the same day.
fn Factory.rebook_empty_parts(edit self, order: Size) {
  spec was = old self
  proved require every lot in @lots {
    lot.order != order or every part in lot.parts { not part.stage.is_after_dyeing() }
  }

  claim succeeds and are_rebooked(was, self, order, was.lots.size, 0)

  shared = @baths_by_owner(order).others
  for at in 0..@lots.size {
    invariant are_rebooked(was, self, order, at, 0)

    if @lots[at].order != order { continue }
    for index in 0..@lots[at].parts.size {
      invariant are_rebooked(was, self, order, at, index)

      Part { socks, bath, .. } = copy @lots[at].parts[index]
      if socks.total() > 0 or not shared.has(bath) { continue }
      @baths.push(copy @baths[bath])
      @lots[at].rebook(index, @baths.size - 1)
    }
  }
}

// That has been done to the parts that come before this one, and nothing else has changed.
spec fn are_rebooked(
  was: Factory,
  now: Factory,
  order: Size,
  next_lot: Int,
  next_part: Int,
) -> Bool {
  identical(now, Factory { ..was, lots: now.lots, baths: now.baths })
    and moves_only_empty_parts(order, was.lots, now.lots)
    and now.baths.size >= was.baths.size
    and (every bath, kept in was.baths { now.baths[bath] == kept })
    and (not was.baths.all(bath => can_save(bath.day)) or now.baths.all(bath => can_save(bath.day)))
    and every at, lot in was.lots {
      every index, part in lot.parts {
        bath = now.lots[at].parts[index].bath
        is_done = at < next_lot or (at == next_lot and index < next_part)
        is_stray =
          lot.order == order and part.socks.total() == 0 and was.has_others_on(order, part.bath)
        if is_done and is_stray { bath >= was.baths.size } else { bath == part.bath }
      }
    }
}

// Socks that were rejected after their bath count, since a correction can make them good.
fn Factory.has_had_dye(self, part: Part) -> Bool {
  part.stage.is_after_dyeing() or (part.socks.total() > 0 and @is_dyed(part))
}

// The lots are as they were, except that this order's parts with no socks may have other baths.
pub spec fn moves_only_empty_parts(order: Size, before: [Lot], after: [Lot]) -> Bool {
  after.size == before.size and every at, lot in before {
    now = after[at]
    (now.number, now.order, now.knitted) == (lot.number, lot.order, lot.knitted)
      and now.counts == lot.counts
      and now.parts.size == lot.parts.size
      and every index, was in lot.parts {
        may_move = lot.order == order and was.socks.total() == 0
        now.parts[index] == if may_move { Part { ..was, bath: now.parts[index].bath } } else { was }
      }
  }
}

pub spec fn Factory.has_part_on(self, order: Size, bath: Size) -> Bool {
  any lot in @lots {
    lot.order == order and any part in lot.parts { part.bath == bath }
  }
}

pub spec fn Factory.has_others_on(self, order: Size, bath: Size) -> Bool {
  any lot in @lots {
    lot.order != order and any part in lot.parts { part.bath == bath }
  }
}

// None of the order's socks has been dyed, or is on a bath with another order's part.
pub spec fn Factory.can_recolour(self, order: Size) -> Bool {
  every lot in @lots {
    lot.order != order or every part in lot.parts {
      not part.stage.is_after_dyeing()
        and (part.socks.total() == 0
          or (not @is_dyed(part) and not @has_others_on(order, part.bath)))
    }
  }
}
