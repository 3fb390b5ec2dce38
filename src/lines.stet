// The money on one delivery line of an invoice.
import sql { Row }
import ./money { Cents, FeeRate }

pub data Line is Row {
  id: Int,
  fee_bps: FeeRate,
  billed_cents: Cents,
  credited_cents: Cents = 0,
  collected_cents: Cents = 0,
  // How many of its oldest cents are safe from a move. After a credit, that may be more than it
  // has.
  released_cents: Cents = 0,
  is_held: Bool = false,  // An open dispute names it.
} where credited_cents + collected_cents <= billed_cents

// What the buyer has to pay for the line in all, including what it has paid.
pub fn Line.due_cents(self) -> Cents {
  claim result + @credited_cents == @billed_cents

  @billed_cents - @credited_cents
}

// The most that the line can take from a payment now.
pub fn Line.collectible_cents(self) -> Cents {
  claim if @is_held { result == 0 }
  claim if not @is_held { @collected_cents + result == @billed_cents - @credited_cents }

  if @is_held { 0 } else { @due_cents() - @collected_cents }
}

// The most that the line can give up to its invoice's undisputed lines now.
pub fn Line.movable_cents(self) -> Cents {
  claim if not @is_held or @collected_cents <= @released_cents { result == 0 }
  claim if @is_held and @collected_cents > @released_cents {
    @collected_cents - result == @released_cents
  }

  if @is_held { max(@collected_cents - @released_cents, 0) } else { 0 }
}
