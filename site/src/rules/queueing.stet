// The order of the Knitting column, and which of its cards have a line.
part of factory

// The Knitting column, from the top.
pub fn Factory.queued(self) -> List<Card> {
  @knitting_cards().filter(card => not @orders[card.order].is_closed)
}

// This has the closed orders' cards too.
fn Factory.knitting_cards(self) -> List<Card> {
  @queue.sorted(@cards_where((_, part) => part.stage == :knitting))
}

pub fn Factory.knit_first(edit self, number: Int) { @queue.put_first(number) }

// Moves a lot's card in the Knitting column to just above another lot's, or else to the bottom.
pub fn Factory.move_card(edit self, number: Int, above: Int?) {
  claim identical(self, Factory { ..old self, queue: @queue })

  var cards = @knitting_cards()
  moved = cards.remove(@place_in(cards, number))
  cards.insert(if above is some(other) { @place_in(cards, other) } else { cards.size }, moved)
  @queue.rearrange(cards)
}

fn Factory.place_in(self, cards: [Card], number: Int) -> Size {
  cards.find_where(card => card.id.lot == number and not @orders[card.order].is_closed)
    else fail Refusal.not_found
}

// Gives the top cards of the queue a line each from today, and stops the rest. Every change ends
// with this, since nothing else frees a line: a card that's overdue keeps its own.
pub fn Factory.hand_out_lines(edit self, today: Day) {
  claim identical(self, Factory { ..old self, queue: @queue })
  claim if (old self).is_in_range() and is_a_date(today) { @is_in_range() }

  cards = @queued()
  on_lines = Set.of(cards[..min(cards.size, @pace.lines else cards.size)].map(card => card.id.lot))
  for lot in @lots {
    part = lot.parts.first_where(it => it.stage == :knitting) else continue
    if on_lines.has(lot.number) {
      @queue.resume(lot.number, today)
    } else if @pace.lines is not none {
      @queue.stop(lot, part, today)
    }
  }
}
