// Ties the proof that a shortfall is knitted once to the calls that the page makes.
part of changes

// Once the page has started the lot that it proposed, in whichever way, it proposes no more.
pub fn starting_a_proposal_ends_it(
  before: Factory,
  order: Size,
  outlook: Outlook,
  way: Way,
  today: Day,
  later: Day,
) -> Bool {
  claim result

  socks = Standing(before, order, outlook, Lineup(before, today)).proposal else return true
  after = Change.start_lot(order, socks, way).applied_to(before, today) catch _ { return true }
  (was, now) = (Forecast(before, order, outlook), Forecast(after, order, outlook))
  spec extra = after.lots[before.lots.size]
  prove after.lots == before.lots + [extra]
    and after.orders == before.orders
    and extra.counts.is_empty()
  proof a_new_lot_leaves_the_losses(before, after, was, now, outlook)
  prove every bath: Size { after.has_run(bath) == before.has_run(bath) }
  prove not before.has_run(extra.parts[0].bath)
  prove by_hand.parts_of(after, order) == by_hand.parts_of(before, order) + [extra.parts[0]]
  proof a_shortfall_is_knitted_once(was, now, extra, extra.parts[0])
  Standing(after, order, outlook, Lineup(after, later)).proposal == BySize {}
}

proof fn a_new_lot_leaves_the_losses(
  before: Factory,
  after: Factory,
  was: Forecast,
  now: Forecast,
  outlook: Outlook,
) {
  spec style = was.order.style

  require after.lots.last() is some(extra)
    and after.lots == before.lots + [extra]
    and extra.counts.is_empty()
  require after.orders == before.orders
  require was.survival.goes_by(before, style, outlook)
    and now.survival.goes_by(after, style, outlook)

  claim was.survival == now.survival

  prove every stage: Stage {
    usual_loss(after, stage, style) == usual_loss(before, stage, style)
  }

  // Each stage's share is settled by its loss and the next stage's share.
  prove was.survival.from(:pairing) == now.survival.from(:pairing)
  prove was.survival.from(:boarding) == now.survival.from(:boarding)
  prove was.survival.from(:dyeing) == now.survival.from(:dyeing)
  prove was.survival.from(:toe_closing) == now.survival.from(:toe_closing)
  prove was.survival.from(:knitting) == now.survival.from(:knitting)
}
