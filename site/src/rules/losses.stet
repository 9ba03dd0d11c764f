// What past counts say about how many socks each stage will lose.
import ./factory { Factory }
import ./lots { Count }
import ./stages { Stage }

// A fraction, in millionths. Whole numbers keep the forecast exact, and let it be proved.
pub const whole = 1_000_000

pub type Share = Int where 0 <= it <= whole

// Fewer counted socks than this say too little about a stage to forecast from.
pub const least_sample = 100

// The loss that's assumed for a stage until enough socks have been counted there, which is 2%.
pub const assumed_loss = 20_000

pub type Source = style | factory | assumed

pub data Rate { loss: Share, source: Source }

// The socks that have been counted out of a stage, and how many of them were rejected.
pub data Sample { counted: Size, rejected: Size } where rejected <= counted

// A planner can ask what would happen if losses ran half as high again.
pub table Outlook | label: Str     | percent: Size {
  usual           | "Usual losses" | 100
  bad             | "A bad week"   | 150
}

// The sample for one style, or for all of them if `style` is none.
pub fn sample(factory: Factory, stage: Stage, style: Str?) -> Sample {
  var good = 0, rejected = 0
  for lot in factory.lots {
    if style is some(name) and factory.orders[lot.order].style != name { continue }
    for count in lot.counts {
      if count.before.stage != stage { continue }
      good += count.tally.good.total()
      rejected += count.tally.rejected.total()
    }
  }

  Sample { counted: good + rejected, rejected }
}

// This is none if the sample is too small.
pub fn Sample.loss(self) -> Share? {
  if @counted < least_sample { return none }
  @rejected * whole / @counted
}

// A style goes by its own record at a stage if it has one, and otherwise by the factory's.
pub fn rate(factory: Factory, stage: Stage, style: Str) -> Rate {
  if sample(factory, stage, style).loss() is some(loss) { return Rate { loss, source: :style } }
  if sample(factory, stage, none).loss() is some(loss) { return Rate { loss, source: :factory } }
  Rate { loss: assumed_loss, source: :assumed }
}

// For each working stage, the share of the socks there that are expected to reach the end.
pub data Survival { shares: List<Share> } where shares.size == 5

pub fn Survival.new(losses: [Share]) -> Survival {
  require losses.size == stages.working.size

  var shares = List<Share>(), share: Share = whole
  for loss in reverse losses {
    share = share * (whole - loss) / whole
    shares.insert(0, share)
  }

  Survival { shares }
}

pub fn survival(factory: Factory, style: Str, outlook: Outlook) -> Survival {
  Survival(
    stages.working.map(
      stage => min(whole, rate(factory, stage, style).loss * outlook.percent / 100)
    )
  )
}

pub fn Survival.from(self, stage: Stage) -> Share {
  if stage == :finished { whole } else { @shares[Int(stage)] }
}

// Part of a sock is no use, so this rounds down.
pub fn Survival.survivors(self, socks: Size, stage: Stage) -> Size {
  claim result <= socks
  claim if stage == :finished { result == socks }

  socks * @from(stage) / whole
}
