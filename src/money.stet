// Amounts of money, to the cent.

pub type Euros = Decimal(2) where it >= 0

// What a cost or a bill may be for.
pub type Amount = Euros where 0.01 <= it <= 100_000_000

// ## What the claims mean

// Whether `cents` is less than a cent away from `part / whole` of `of`.
pub spec fn is_fraction(cents: Int, of: Int, part: Int, whole: Int) -> Bool {
  (cents - 1) * whole < of * part < (cents + 1) * whole
}
