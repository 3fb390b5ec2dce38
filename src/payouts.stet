// Works out what a publisher's next statement releases and pays.
import sql { Row }
import ./money { Cents, FeeRate, Split }

// One of the publisher's lines. Earlier statements have released `stated_cents` of its cash, which
// is more than it has collected if a credit has come since.
pub data Earning is Row {
  line_id: Int,
  fee_bps: FeeRate,
  collected_cents: Cents,
  stated_cents: Cents,
  is_held: Bool,
}

pub data Release is Row { line_id: Int, split: Split }

// The publisher's share of the line's cash that no statement has yet. It's negative after a credit.
pub spec fn unstated_share(earning: Earning) -> Int {
  earning.collected_cents
    - earning.collected_cents * earning.fee_bps / 10_000
    - (earning.stated_cents - earning.stated_cents * earning.fee_bps / 10_000)
}

// A dispute keeps new cash off a statement. It doesn't keep a credit off, or the publisher could be
// paid from cash that has gone back to the buyer.
pub spec fn releasable_share(earning: Earning) -> Int {
  if earning.is_held { min(unstated_share(earning), 0) } else { unstated_share(earning) }
}

fn release(earning: Earning) -> Release {
  claim result.line_id == earning.line_id
  claim result.split.share_cents == releasable_share(earning)

  Earning { line_id, fee_bps, collected_cents, stated_cents, is_held } = earning
  new_total = if is_held { min(stated_cents, collected_cents) } else { collected_cents }
  Release { line_id, split: money.split(stated_cents, new_total, fee_bps) }
}

// What a publisher owes back from credits, as a negative balance.
pub type Balance = Int where it <= 0

pub data Draft {
  releases: List<Release>,
  total: Split,
  payout_cents: Int,
  carried_forward_cents: Balance,
}

pub fn draft(earnings: [Earning], brought_forward: Balance) -> Draft {
  claim result.total.share_cents == earnings.sum(earning => releasable_share(earning))
  claim result.total.share_cents == result.releases.sum(each => each.split.share_cents)
  claim result.payout_cents == max(brought_forward + result.total.share_cents, 0)
  claim result.payout_cents + result.carried_forward_cents
    == brought_forward + result.total.share_cents

  // Nothing is paid beyond the publisher's share of cash that's collected and not yet released,
  // less what it owes back.
  claim result.payout_cents == 0
    or result.payout_cents <= brought_forward + earnings.sum(earning => unstated_share(earning))

  releases = earnings.map(earning => release(earning))
  total = Split {
    collected_cents: releases.sum(each => each.split.collected_cents),
    fee_cents: releases.sum(each => each.split.fee_cents),
    share_cents: releases.sum(each => each.split.share_cents),
  }

  balance = brought_forward + total.share_cents
  Draft {
    releases: releases.filter(each => each.split.collected_cents != 0),
    total,
    payout_cents: max(balance, 0),
    carried_forward_cents: min(balance, 0),
  }
}
