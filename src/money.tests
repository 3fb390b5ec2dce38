expect split(0, 1000, 1500) == Split { collected_cents: 1000, fee_cents: 150, share_cents: 850 }
expect split(1000, 0, 1500) == Split { collected_cents: -1000, fee_cents: -150, share_cents: -850 }
expect split(0, max_cents, 10_000).share_cents == 0
expect split(0, max_cents, 0).share_cents == max_cents

test "a line that's paid a cent at a time still pays the whole fee" {
  var fee = 0
  for collected in 0..1000 { fee += split(collected, collected + 1, 1500).fee_cents }
  expect fee == 150
}
