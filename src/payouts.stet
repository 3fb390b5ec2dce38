// Works out what a publisher's next statement releases and pays.
import sql { Row }
import ./entries { AtCutoff }
import ./money { Cents, FeeRate, Split }

// One of the publisher's lines. Earlier statements have `stated_cents` of its cash, which may be
// more than it has collected if a credit or a correction has come since.
pub data Earning is Row {
  line_id: Int,
  fee_bps: FeeRate,
  collected_cents: Cents,
  stated_cents: Cents,
  is_held: Bool,
}

// Returns the line as a statement with a cut-off counts it. That's as it was then, except that cash
// which has since left it may have bounced or be another line's by now, and mustn't be paid for.
pub fn Earning.as_of(self, cash: AtCutoff) -> Earning {
  claim result == Earning { ..self, collected_cents: result.collected_cents }
  claim result.collected_cents <= cash.total_cents

  // Cash that has left only counts if it had been released, and then adds nothing to statements.
  claim result.collected_cents <= cash.kept_cents + cash.recalled_cents
  claim if result.collected_cents > @stated_cents { result.collected_cents <= cash.kept_cents }

  // It counts no less than it has to.
  claim result.collected_cents == cash.total_cents
    or result.collected_cents == cash.kept_cents + cash.recalled_cents
    or result.collected_cents == max(@stated_cents, cash.kept_cents)

  counted = min(cash.total_cents, cash.kept_cents + cash.recalled_cents)
  Earning { ..self, collected_cents: min(counted, max(@stated_cents, cash.kept_cents)) }
}

pub data Release is Row { line_id: Int, split: Split }

// The publisher's share of the line's cash that no statement has yet. It's negative after a credit.
pub spec fn unstated_share(earning: Earning) -> Int {
  earning.collected_cents
    - earning.collected_cents * earning.fee_bps / 10_000
    - (earning.stated_cents - earning.stated_cents * earning.fee_bps / 10_000)
}

// A dispute keeps new cash off a statement. It doesn't keep a credit off, or the publisher could be
// paid from cash that has gone back to the buyer.
pub spec fn releasable_share(earning: Earning) -> Int {
  if earning.is_held { min(unstated_share(earning), 0) } else { unstated_share(earning) }
}

// How much of the line's cash should be on statements once the next one is closed.
pub spec fn stated_next(earning: Earning) -> Int {
  has_new_cash = earning.collected_cents > earning.stated_cents
  if earning.is_held and has_new_cash { earning.stated_cents } else { earning.collected_cents }
}

// The cash that some releases have for one line. That's what is added to its `stated_cents`.
pub spec fn released_for(releases: [Release], line_id: Int) -> Int {
  releases.sum(each => if each.line_id == line_id { each.split.collected_cents } else { 0 })
}

fn release(earning: Earning) -> Release {
  claim result.line_id == earning.line_id
  claim result.split.share_cents == releasable_share(earning)
  claim result.split.moves(earning.stated_cents, stated_next(earning), earning.fee_bps)

  Earning { line_id, fee_bps, collected_cents, stated_cents, is_held } = earning
  new_total = if is_held { min(stated_cents, collected_cents) } else { collected_cents }
  Release { line_id, split: money.split(stated_cents, new_total, fee_bps) }
}

// What a publisher owes back from credits and corrections, as a negative balance.
pub type Balance = Int where it <= 0

// A statement's totals so far. A publisher can have too many lines to keep, so they come in
// batches.
pub type Draft { pub readonly brought_forward: Balance, pub readonly total: Split }

pub fn Draft.new(brought_forward: Balance) -> Draft {
  claim result.brought_forward == brought_forward
  claim result.total == Split { collected_cents: 0, fee_cents: 0, share_cents: 0 }

  Draft { brought_forward, total: Split { collected_cents: 0, fee_cents: 0, share_cents: 0 } }
}

// Adds some more of the publisher's lines, and returns what the statement releases of them.
pub fn Draft.add(edit self, earnings: [Earning]) -> List<Release> {
  claim @brought_forward == old @brought_forward
  claim @total.share_cents
    == old @total.share_cents + earnings.sum(earning => releasable_share(earning))
  claim @total.share_cents == old @total.share_cents + result.sum(each => each.split.share_cents)
  claim @total.fee_cents == old @total.fee_cents + result.sum(each => each.split.fee_cents)
  claim @total.collected_cents
    == old @total.collected_cents + result.sum(each => each.split.collected_cents)

  // Nothing is added beyond the publisher's share of cash that's collected and not yet released.
  claim @total.share_cents
    <= old @total.share_cents + earnings.sum(earning => unstated_share(earning))

  // Each release is one line's own cash, at its own rate. It never takes that line's statements
  // past what it has collected, and for a held line it only takes back.
  claim every each in result {
    any earning in earnings {
      each.line_id == earning.line_id
        and each.split.moves(earning.stated_cents, stated_next(earning), earning.fee_bps)
        and earning.stated_cents + each.split.collected_cents <= earning.collected_cents
        and (if earning.is_held { each.split.collected_cents < 0 })
    }
  }

  // No line is left out or listed twice, so the next statement won't have the same cents.
  claim every id: Int {
    released_for(result, id) == earnings.sum(earning => {
      if earning.line_id == id { stated_next(earning) - earning.stated_cents } else { 0 }
    })
  }

  claim result.is_empty() == earnings.all(earning => stated_next(earning) == earning.stated_cents)

  releases = earnings.map(earning => release(earning))
  @total.collected_cents += releases.sum(each => each.split.collected_cents)
  @total.fee_cents += releases.sum(each => each.split.fee_cents)
  @total.share_cents += releases.sum(each => each.split.share_cents)
  releases.filter(each => each.split.collected_cents != 0)
}

pub data Settlement { payout_cents: Int, carried_forward_cents: Balance }

// Pays the statement's share, less what the publisher owes back, and carries any shortfall forward.
pub fn Draft.settle(self) -> Settlement {
  claim result.payout_cents == max(@brought_forward + @total.share_cents, 0)
  claim result.payout_cents + result.carried_forward_cents == @brought_forward + @total.share_cents

  balance = @brought_forward + @total.share_cents
  Settlement { payout_cents: max(balance, 0), carried_forward_cents: min(balance, 0) }
}
