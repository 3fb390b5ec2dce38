fn earning(collected_cents: Cents, stated_cents: Cents, is_held: Bool = false) -> Earning {
  Earning { line_id: 1, fee_bps: 2000, collected_cents, stated_cents, is_held }
}

fn settled(earnings: [Earning], brought_forward: Balance) -> Settlement {
  var draft = Draft(brought_forward)
  for one in earnings { _ = draft.add([one]) }
  draft.settle()
}

expect settled([earning(500, 100)], 0).payout_cents == 320
expect settled([], -50).carried_forward_cents == -50

test "a held line releases no cash, but its credit still counts" {
  var next = Draft(0)
  expect next.add([earning(500, 100, is_held: true)]).is_empty()
  expect settled([earning(0, 100, is_held: true), earning(500, 0)], 0).payout_cents == 320
}

test "what a publisher owes back comes off its later statements" {
  first = settled([earning(0, 500), earning(100, 0)], 0)
  expect (first.payout_cents, first.carried_forward_cents) == (0, -320)

  second = settled([earning(500, 0)], first.carried_forward_cents)
  expect (second.payout_cents, second.carried_forward_cents) == (80, 0)
}

fn counted(
  stated_cents: Cents,
  total_cents: Cents,
  kept_cents: Cents,
  recalled_cents: Cents = 0,
) -> Cents {
  earning(900, stated_cents)
    .as_of(AtCutoff { total_cents, kept_cents, recalled_cents }).collected_cents
}

test "a cut-off counts what a line had then, but adds no cash that has left since" {
  expect counted(stated_cents: 100, total_cents: 500, kept_cents: 500) == 500
  expect counted(stated_cents: 100, total_cents: 500, kept_cents: 300) == 300
  expect counted(stated_cents: 100, total_cents: 500, kept_cents: 50, recalled_cents: 100) == 100
  expect counted(stated_cents: 700, total_cents: 500, kept_cents: 0, recalled_cents: 500) == 500
}

test "unreleased cash that has left since a cut-off doesn't cover a debt" {
  expect counted(stated_cents: 700, total_cents: 500, kept_cents: 100, recalled_cents: 50) == 150
}
