// Socks come in three sizes, and everything is counted size by size.

pub table SockSize | label: Str {
  small            | "35–38"
  medium           | "39–42"
  large            | "43–46"
}

// Extra socks are knitted by the dozen.
pub const dozen = 12

// This is years of work for a factory, and keeps the forecast's arithmetic far from overflowing.
pub const max_quantity = 999_999

pub type Quantity = Int where 0 <= it <= max_quantity, "Enter a whole number from 0 to 999,999."

// A number of socks, or of pairs, for each size.
pub data BySize { small: Quantity = 0, medium: Quantity = 0, large: Quantity = 0 }

pub fn BySize.new(small: Quantity, medium: Quantity, large: Quantity) -> BySize {
  BySize { small, medium, large }
}

pub fn BySize.from(quantity: fn(SockSize) -> Quantity) -> BySize {
  BySize(quantity(:small), quantity(:medium), quantity(:large))
}

pub fn BySize.at(self, size: SockSize) -> Quantity {
  match size {
    :small => @small
    :medium => @medium
    :large => @large
  }
}

pub fn BySize.total(self) -> Int { @small + @medium + @large }
