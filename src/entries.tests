fn moved(entries: [Entry]) -> List<(Int, Int)> {
  entries.map(entry => (entry.payment_id, entry.split.collected_cents))
}

test "each line that takes cash gets an entry at its own rate" {
  var lines: List<Line> = [
    Line { id: 4, fee_bps: 2000, billed_cents: 100, is_held: true },
    Line { id: 5, fee_bps: 1000, billed_cents: 300, collected_cents: 30 },
    Line { id: 6, fee_bps: 5000, billed_cents: 100, collected_cents: 10 },
  ]

  entries = apply(edit lines, Cash { payment_id: 7, cents: 80 })
  expect entries.map(entry => (entry.line_id, entry.split.fee_cents, entry.split.share_cents))
    == [(5, 6, 54), (6, 10, 10)]
}

test "a credit cancels what's unpaid, and then gives back the newest cash" {
  var lines: List<Line> = [Line { id: 1, fee_bps: 1500, billed_cents: 100 }]
  var history = apply(edit lines, Cash { payment_id: 7, cents: 50 })
  history.append(apply(edit lines, Cash { payment_id: 8, cents: 30 }))
  expect credit(edit lines[0], 20, history).is_empty()

  reversals = credit(edit lines[0], 40, history)
  expect moved(reversals) == [(8, -30), (7, -10)]

  history.extend(reversals)
  expect moved(credit(edit lines[0], 40, history)) == [(7, -40)]
}

test "cash that took the place of moved cash goes back to its own payment" {
  var lines: List<Line> = [Line { id: 1, fee_bps: 1500, billed_cents: 100 }]
  var history = apply(edit lines, Cash { payment_id: 7, cents: 50 })
  history.append(take_back(edit lines[0], 20, history, joins_runs: true))
  history.append(apply(edit lines, Cash { payment_id: 8, cents: 10 }))
  expect moved(credit(edit lines[0], 95, history)) == [(8, -10), (7, -15)]
}

test "a payment's cents that are next to each other move in one entry, and a credit undoes each" {
  var lines: List<Line> = [Line { id: 1, fee_bps: 1500, billed_cents: 100 }]
  var history = List<Entry>()
  for payment_id in [7, 8, 7, 7] {
    history.append(apply(edit lines, Cash { payment_id, cents: 10 }))
  }

  var credited = copy lines[0]
  expect moved(take_back(edit lines[0], 5, history, joins_runs: true))
    == [(7, -20), (8, -10), (7, -5)]
  expect moved(credit(edit credited, 95, history)) == [(7, -10), (7, -10), (8, -10), (7, -5)]
}

test "a history with an entry missing or out of order isn't the line's" {
  var lines: List<Line> = [Line { id: 1, fee_bps: 1500, billed_cents: 100 }]
  first = apply(edit lines, Cash { payment_id: 7, cents: 50 })
  second = apply(edit lines, Cash { payment_id: 8, cents: 30 })
  expect is_history_of(first + second, lines[0])
  for history in [first, second, second + first, first + second + second] {
    expect not is_history_of(history, lines[0])
  }
}

test "a history that gives cash back to a payment that brought none isn't the line's" {
  var lines: List<Line> = [Line { id: 1, fee_bps: 1500, billed_cents: 100 }]
  var history = apply(edit lines, Cash { payment_id: 7, cents: 50 })
  history.push(entry_for(lines[0], 8, 40))
  expect not is_history_of(history, Line { ..lines[0], collected_cents: 40 })
}

test "cash keeps its order when an older payment's leaves from under it" {
  var lines: List<Line> = [Line { id: 1, fee_bps: 1500, billed_cents: 100 }]
  var history = List<Entry>()
  for payment_id in [7, 8, 9] {
    history.append(apply(edit lines, Cash { payment_id, cents: 10 }))
  }

  entry = withdraw(edit lines[0], 8, history)
  history.push(entry)
  expect moved(credit(edit lines[0], 95, history)) == [(9, -10), (7, -5)]
}

type Payer = Int where 1 <= it <= 3
type Step = pay(Payer, u8) | credit(u8) | move(u8)

test "crediting a line in full undoes each payment's fee and share" (steps: List<Step>) {
  var lines: List<Line> = [Line { id: 1, fee_bps: 3333, billed_cents: 600 }]
  var history = List<Entry>()
  for step in steps {
    history.append(match step {
      :pay(payment_id, cents) => apply(edit lines, Cash { payment_id, cents })
      :credit(cents) => {
        allowed = min(Int(cents), lines[0].due_cents())
        credit(edit lines[0], allowed, history)
      }
      :move(cents) => {
        kept = max(lines[0].collected_cents - cents, 0)
        take_back(edit lines[0], kept, history, joins_runs: true)
      }
    })

    expect is_history_of(history, lines[0])
    for payer in 1..=3 {
      own = history.filter(entry => entry.payment_id == payer)
      expect own.sum(entry => entry.split.collected_cents) >= 0
    }
  }

  rest = lines[0].due_cents()
  history.append(credit(edit lines[0], rest, history))
  for payer in 1..=3 {
    own = history.filter(entry => entry.payment_id == payer)
    expect own.sum(entry => entry.split.fee_cents) == 0
    expect own.sum(entry => entry.split.share_cents) == 0
  }
}

// Plays the same steps on a plain list, which has each cent's payment and whether it's released.
type Change = pay(Payer, u8) | move(u8) | withdraw(Payer) | release

test "a line's cash leaves as if each cent were kept apart" (changes: List<Change>) {
  var lines: List<Line> = [Line { id: 1, fee_bps: 3333, billed_cents: 600 }]
  var history = List<Entry>(), cents = List<(Int, Bool)>()
  for change in changes {
    match change {
      :pay(payment_id, amount) => {
        history.append(apply(edit lines, Cash { payment_id, cents: amount }))
        cents.grow_to(lines[0].collected_cents, (payment_id, false))
      }
      :move(amount) => {
        kept = max(lines[0].collected_cents - amount, lines[0].released_cents)
        taken = take_back(edit lines[0], kept, history, joins_runs: true)
        runs = cents.split_off(kept)
          .reversed()
          .chunks_by(cent => cent.0)
          .map(run => (run[0].0, -run.size))
        expect moved(taken) == runs
        history.extend(taken)
      }
      :withdraw(payer) => {
        if not cents.any(cent => cent.0 == payer) { continue }
        entry = withdraw(edit lines[0], payer, history)
        history.push(entry)
        cents.retain(cent => cent.0 != payer)
      }
      :release => {
        lines[0].released_cents = lines[0].collected_cents
        for edit cent in cents { cent.1 = true }
      }
    }

    expect lines[0].collected_cents == cents.size
    expect lines[0].released_cents == cents.count(cent => cent.1)
  }
}

test "cash that comes after a cut-off doesn't make up for cash that has left since" {
  var lines: List<Line> = [Line { id: 1, fee_bps: 1500, billed_cents: 100 }]
  var history = apply(edit lines, Cash { payment_id: 7, cents: 50 })
  history.append(apply(edit lines, Cash { payment_id: 8, cents: 30 }))
  expect at_cutoff(80, []) == AtCutoff { total_cents: 80, kept_cents: 80, recalled_cents: 0 }
  expect at_cutoff(80, history[1..])
    == AtCutoff { total_cents: 50, kept_cents: 50, recalled_cents: 0 }

  history.push(withdraw(edit lines[0], 7, history))
  history.append(apply(edit lines, Cash { payment_id: 7, cents: 50 }))
  expect at_cutoff(80, history[1..])
    == AtCutoff { total_cents: 50, kept_cents: 0, recalled_cents: 0 }
  expect at_cutoff(80, history[2..])
    == AtCutoff { total_cents: 80, kept_cents: 30, recalled_cents: 0 }

  // A credit takes the newest cash first.
  history.append(credit(edit lines[0], 80, history))
  expect at_cutoff(20, history[2..])
    == AtCutoff { total_cents: 80, kept_cents: 20, recalled_cents: 0 }
}

test "of the cash that has left since a cut-off, only what was released is recalled" {
  var lines: List<Line> = [Line { id: 1, fee_bps: 1500, billed_cents: 100 }]
  var history = List<Entry>()
  for payment_id in [7, 8, 9] {
    history.append(apply(edit lines, Cash { payment_id, cents: 30 }))
  }

  lines[0].released_cents = 40

  history.push(withdraw(edit lines[0], 8, history))
  expect at_cutoff(60, history[3..])
    == AtCutoff { total_cents: 90, kept_cents: 60, recalled_cents: 10 }
  history.append(credit(edit lines[0], 75, history))
  expect at_cutoff(25, history[3..])
    == AtCutoff { total_cents: 90, kept_cents: 25, recalled_cents: 15 }
}
