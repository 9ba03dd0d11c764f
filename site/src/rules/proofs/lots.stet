part of lots

pub proof fn dyed_parts_were_counted_out(lot: Lot, bath: Size) {
  claim lot.has_part_dyed_in(bath) == lot.counts.any(count => count.is_out_of(bath))

  if lot.parts.find_where(part => part.place().dyed_in == bath) is some(index) {
    dye_comes_from_a_count(lot, index, bath, lot.counts.size)
  }

  if lot.counts.find_where(count => count.is_out_of(bath)) is some(at) {
    dye_stays(lot, at, bath, lot.counts.size)
  }
}

// A part that's dyed after the first few counts came out of its bath at one of them, or was split
// from a part that did.
proof fn dye_comes_from_a_count(lot: Lot, part: Size, bath: Size, made: Size) {
  require made <= lot.counts.size
  claim if followed(part, lot.knitted, lot.counts[..made]) is some(place)
      and place.dyed_in == bath {
    lot.counts.any(count => count.is_out_of(bath))
  }

  if made > 0 {
    last = lot.counts[made - 1]
    dye_comes_from_a_count(lot, part, bath, made - 1)
    dye_comes_from_a_count(lot, last.part, bath, made - 1)
  }
}

// A part that was counted out of a bath keeps it through the counts that follow.
proof fn dye_stays(lot: Lot, at: Size, bath: Size, made: Size) {
  require at < made <= lot.counts.size and lot.counts[at].is_out_of(bath)
  claim followed(lot.counts[at].part, lot.knitted, lot.counts[..made]) is some(place)
    and place.dyed_in == bath

  if at < made - 1 { dye_stays(lot, at, bath, made - 1) }
}
