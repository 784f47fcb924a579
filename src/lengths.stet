// Lengths on a grid are square roots, so each is kept as a pair of bounds and never as a float.

// Bounds are counted in thousandths of a grid unit.
pub const per_unit = 1000

// The true length is at least `low` and at most `high`.
pub data Bracket { low: Int, high: Int } where 0 <= low <= high

// Brackets the square root of `top / bottom`.
pub fn root(top: i128, bottom: Int) -> Bracket {
  require top >= 0 and bottom > 0
  spec wanted = top * per_unit * per_unit
  claim result.low * result.low * bottom <= wanted <= result.high * result.high * bottom

  // The bracket is as tight as it can be: it's one step wide, or exact if the root is.
  claim result.high - result.low == if result.low * result.low * bottom == wanted { 0 } else { 1 }
  claim wanted < (result.low + 1) * (result.low + 1) * bottom

  scaled = top * per_unit * per_unit
  low = Int(scaled / bottom).isqrt()
  is_exact = i128(low) * low * bottom == scaled
  Bracket { low, high: if is_exact { low } else { low + 1 } }
}

pub fn in_units(bound: Int) -> Text { "{bound / per_unit}.{(bound % per_unit).zero_pad(3)}" }

pub fn Bracket.describe(self) -> Text {
  if @low == @high { "exactly {in_units(@low)}" } else { "{in_units(@low)} to {in_units(@high)}" }
}
