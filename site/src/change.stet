// How far rounding moves a figure or a ratio. It's kept in whole numbers, so that the ranking and
// the page always round it alike.
import ./distortion { is_within }

// What a reader sees and what's true, in any one measure.
pub data Change { drawn: i128, exact: i128 } where exact > 0

pub const no_change = Change { drawn: 1, exact: 1 }

pub fn Change.is_zero(self) -> Bool { @drawn == @exact }

// How much too large it looks, as a fraction of the truth.
pub fn Change.fraction(self) -> F64 { F64(@drawn - @exact) / F64(@exact) }

// Its size, to the nearest tenth of a percent. From midway it goes up. It can be too large for an
// Int, if a tiny figure is given a square beside huge ones.
pub fn Change.tenths(self) -> i128 {
  claim result >= 0
  claim every limit: Int { is_within(limit, @drawn, @exact) == (result <= limit) }

  (2000 * (@drawn - @exact).abs() + @exact) / (2 * @exact)
}
