fn earning(collected_cents: Cents, stated_cents: Cents, is_held: Bool = false) -> Earning {
  Earning { line_id: 1, fee_bps: 2000, collected_cents, stated_cents, is_held }
}

fn settled(earnings: [Earning], brought_forward: Balance) -> Settlement {
  var draft = Draft(brought_forward)
  for one in earnings { _ = draft.add([one]) }
  draft.settle()
}

expect settled([earning(500, 100)], 0).payout_cents == 320
expect settled([], -50).carried_forward_cents == -50

test "a held line releases no cash, but its credit still counts" {
  var next = Draft(0)
  expect next.add([earning(500, 100, is_held: true)]).is_empty()
  expect settled([earning(0, 100, is_held: true), earning(500, 0)], 0).payout_cents == 320
}

test "what a publisher owes back comes off its later statements" {
  first = settled([earning(0, 500), earning(100, 0)], 0)
  expect (first.payout_cents, first.carried_forward_cents) == (0, -320)

  second = settled([earning(500, 0)], first.carried_forward_cents)
  expect (second.payout_cents, second.carried_forward_cents) == (80, 0)
}
