// Amounts of money, and the exchange's fee.

// A fee rate in basis points, so 1500 is 15%.
pub type FeeRate = Int where 0 <= it <= 10_000
