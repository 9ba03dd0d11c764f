// What past counts say about how many socks each stage will lose.
import ./factory { Factory }
import ./lots { Lot }
import ./stages { Stage }

// A fraction, in millionths. Whole numbers keep the forecast exact, and let it be proved.
pub const whole = 1_000_000

pub type Share = Int where 0 <= it <= whole

// Fewer counted socks than this say too little about a stage to forecast from.
pub const least_sample = 100

// The loss that's assumed for a stage until enough socks have been counted there, which is 2%.
pub const assumed_loss = 20_000

pub type Source = style | factory | assumed

pub data Rate { loss: Share, source: Source }

// The socks that have been counted out of a stage, and how many of them were rejected.
pub data Sample { counted: Size, rejected: Size } where rejected <= counted

// A planner can ask what would happen if losses ran half as high again.
pub table Outlook | label: Str     | percent: Size {
  usual           | "Usual losses" | 100
  bad             | "A bad week"   | 150
}

// The sample for one style, or for all of them if `style` is none. Rejects are often entered before
// the good socks, so a count says nothing about its stage until it's settled.
pub fn sample(factory: Factory, stage: Stage, style: Str?) -> Sample {
  claim result.rejected == total_at(factory, stage, style, :rejected)
  claim result.counted == total_at(factory, stage, style, :good) + result.rejected

  var good = 0, rejected = 0
  for lot in factory.lots {
    if style is some(name) and factory.orders[lot.order].style != name { continue }
    for at, count in lot.counts {
      if count.before.stage != stage or not lot.is_settled(at) { continue }
      good += count.tally.good.total()
      rejected += count.tally.rejected.total()
    }
  }

  Sample { counted: good + rejected, rejected }
}

pub type Verdict = good | rejected

// The good or the rejected socks in the counts out of a stage, but for any count that has left
// socks which are still there.
pub spec fn total_at(factory: Factory, stage: Stage, style: Str?, verdict: Verdict) -> Int {
  factory.lots.sum(lot => if style is none or style == factory.orders[lot.order].style {
    total_in(lot, stage, verdict)
  } else {
    0
  })
}

spec fn total_in(lot: Lot, stage: Stage, verdict: Verdict) -> Int {
  claim if lot.counts.is_empty() { result == 0 }

  range_list(0, lot.counts.size).sum(at => socks_in(lot, at, stage, verdict))
}

spec fn socks_in(lot: Lot, at: Int, stage: Stage, verdict: Verdict) -> Int {
  count = lot.counts[at]
  if count.before.stage != stage or lot.has_socks_left_by(at) { return 0 }
  if verdict == :good { count.tally.good.total() } else { count.tally.rejected.total() }
}

// This is none if the sample is too small.
pub fn Sample.loss(self) -> Share? {
  if @counted < least_sample { return none }
  @rejected * whole / @counted
}

// A style goes by its own record at a stage if it has one, and otherwise by the factory's.
pub fn rate(factory: Factory, stage: Stage, style: Str) -> Rate {
  claim result.loss == usual_loss(factory, stage, style)

  if sample(factory, stage, style).loss() is some(loss) { return Rate { loss, source: :style } }
  if sample(factory, stage, none).loss() is some(loss) { return Rate { loss, source: :factory } }
  Rate { loss: assumed_loss, source: :assumed }
}

// The figures here are README.md's, and not the code's constants.
pub spec fn usual_loss(factory: Factory, stage: Stage, style: Str) -> Int {
  counted_loss(factory, stage, style)
    else (counted_loss(factory, stage, none) else (whole * 2 / 100))
}

spec fn counted_loss(factory: Factory, stage: Stage, style: Str?) -> Int? {
  rejected = total_at(factory, stage, style, :rejected)
  counted = total_at(factory, stage, style, :good) + rejected
  if counted >= 100 { rejected * whole / counted } else { none }
}

// For each working stage, the share of the socks there that are expected to reach the end.
pub data Survival { shares: List<Share> } where shares.size == 5

pub fn Survival.new(losses: [Share]) -> Survival {
  require losses.size == stages.working.size
  claim every at, loss in losses {
    result.shares[at] == after_loss(result.shares.get(at + 1) else whole, loss)
  }

  var shares = List<Share>(), share: Share = whole
  for at, loss in reverse losses {
    invariant shares.size == losses.size - at and share == (shares.first() else whole)

    share = share * (whole - loss) / whole
    shares.insert(0, share)
  }

  Survival { shares }
}

pub spec fn after_loss(share: Int, loss: Int) -> Int { share * (whole - loss) / whole }

// Socks face the loss of their own stage, and then what socks at the next one face. So the stages
// that they've passed play no part.
pub spec fn Survival.goes_by(self, factory: Factory, style: Str, outlook: Outlook) -> Bool {
  every stage: Stage {
    if stage.next() is some(next) {
      loss = min(whole, usual_loss(factory, stage, style) * outlook.percent / 100)
      @from(stage) == after_loss(@from(next), loss)
    } else {
      @from(stage) == whole
    }
  }
}

pub fn survival(factory: Factory, style: Str, outlook: Outlook) -> Survival {
  claim result.goes_by(factory, style, outlook)

  Survival(
    stages.working.map(
      stage => min(whole, rate(factory, stage, style).loss * outlook.percent / 100)
    )
  )
}

pub fn Survival.from(self, stage: Stage) -> Share {
  if stage == :finished { whole } else { @shares[Int(stage)] }
}

// Part of a sock is no use, so this rounds down.
pub fn Survival.survivors(self, socks: Size, stage: Stage) -> Size {
  claim result * whole <= socks * @from(stage) < (result + 1) * whole
  claim result <= socks
  claim if stage == :finished { result == socks }

  socks * @from(stage) / whole
}
