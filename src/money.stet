// Amounts of money, and the exchange's fee.
import json { Json }
import sql { Row }

// The largest invoice, payment or credit. Millions of these still add up inside an Int.
pub const max_cents = 1_000_000_000_000

pub type Cents = Int where 0 <= it <= max_cents
pub type PositiveCents = Int where 1 <= it <= max_cents

// A fee rate in basis points, so 1500 is 15%.
pub type FeeRate = Int where 0 <= it <= 10_000

// Returns the fee on all that a line has collected. It's rounded down, in the publisher's favor.
pub fn fee_on(collected: Cents, rate: FeeRate) -> Cents {
  claim result * 10_000 <= collected * rate < (result + 1) * 10_000
  claim result <= collected

  collected * rate / 10_000
}

// What claims mean by the fee and the publisher's share on a line's total.
pub spec fn fee_of(collected: Int, rate: Int) -> Int { collected * rate / 10_000 }
pub spec fn share_of(collected: Int, rate: Int) -> Int { collected - fee_of(collected, rate) }

// Some collected cash, and who it went to. All three are negative if it left its line.
pub data Split is Json, Row { collected_cents: Int, fee_cents: Int, share_cents: Int }

// Whether this is just the cash, fee and share that take a line's total from `before` to `after`.
pub spec fn Split.moves(self, before: Int, after: Int, rate: Int) -> Bool {
  @collected_cents == after - before
    and @fee_cents == fee_of(after, rate) - fee_of(before, rate)
    and @share_cents == share_of(after, rate) - share_of(before, rate)
}

// Splits the cash that takes a line's collected total from `before` to `after`. The fee is worked
// out on each total, and not on the difference, so rounding can't build up over part payments.
pub fn split(before: Cents, after: Cents, rate: FeeRate) -> Split {
  claim result.collected_cents == after - before
  claim result.fee_cents == fee_on(after, rate) - fee_on(before, rate)
  claim result.fee_cents + result.share_cents == result.collected_cents

  // Cash that comes in never costs either side anything, and cash that goes back never pays them.
  claim if before <= after { result.fee_cents >= 0 and result.share_cents >= 0 }
  claim if before >= after { result.fee_cents <= 0 and result.share_cents <= 0 }

  collected_cents = after - before
  fee_cents = fee_on(after, rate) - fee_on(before, rate)
  Split { collected_cents, fee_cents, share_cents: collected_cents - fee_cents }
}

// A line's fee and share depend on where its total ends, and not on the steps that it took.
pub proof fn splits_add_up(first: Cents, second: Cents, third: Cents, rate: FeeRate) {
  claim split(first, second, rate).share_cents + split(second, third, rate).share_cents
    == split(first, third, rate).share_cents
  claim split(first, second, rate).fee_cents + split(second, third, rate).fee_cents
    == split(first, third, rate).fee_cents
}
