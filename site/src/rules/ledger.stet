// Adds up where every sock is.
import ./factory { Factory }
import ./lots { Lot }
import ./sizes { SockSize }

pub type Balance {
  pub readonly good: Int = 0,
  pub readonly rejected: Int = 0,
  pub readonly unfinished: Int = 0,
  pub readonly knitted: Int = 0,
}
  claim @good + @rejected + @unfinished == @knitted

pub fn Balance.new(counted: [Lot]) -> Balance {
  claim result.knitted == counted.sum(lot => lot.knitted.total())

  var balance = Balance {}
  for lot in counted {
    balance = balance.plus(lot, :small).plus(lot, :medium).plus(lot, :large)
  }

  balance
}

fn Balance.plus(self, lot: Lot, size: SockSize) -> Balance {
  Balance {
    good: @good + lot.good(size),
    rejected: @rejected + lot.rejected(size),
    unfinished: @unfinished + lot.unfinished(size),
    knitted: @knitted + lot.knitted.at(size),
  }
}
