# Publishers paid when buyers pay

An advertising exchange's HTTP service, on Postgres. It links each line of a buyer's invoice to the publisher behind it, traces payments and credits to those lines, takes the exchange's fee, and releases each publisher's share on numbered statements as its money is collected. A statement says how much to pay. Sending that money is left to you.

## Running it
Build it with `stet build`. It needs Postgres 14 or later, and creates its own tables. Any number of copies can share a database. Stop any that's from before corrections before you make one. Such a build won't start again once a newer one has run. Stop any that's from before cut-offs before you give one, since it would ignore `through`.

    export ADMIN_TOKEN=$(openssl rand -hex 16)
    kit/bin/with-database tmp/main &

That starts a development database, unless DATABASE_URL names one. The server listens on HOST and PORT, by default 127.0.0.1:8080, and HOSTS lists any other names that it answers to. Once it says `ready`:

    api() { curl -sS "127.0.0.1:8080$1" -H "Authorization: Bearer $ADMIN_TOKEN" -H 'Content-Type: application/json' ${2:+-d "$2"}; echo; }
    api /publishers '{"name": "Daily News", "fee_bps": 2000}'
    api /buyers '{"name": "Acme"}'
    api /invoices '{"buyer_id": 1, "number": "INV-1", "due_on": "2027-03-31", "lines": [
      {"publisher_id": 1, "campaign": "spring", "site": "news.example", "impressions": 120000, "billed_cents": 60000},
      {"publisher_id": 1, "campaign": "summer", "site": "news.example", "impressions": 80000, "billed_cents": 40000}]}'
    api /invoices/1/disputes '{"reference": "D-1", "reason": "Wrong region", "campaigns": ["summer"]}'
    api /payments '{"buyer_id": 1, "invoice_id": 1, "reference": "wire 1", "received_on": "2027-03-01", "cents": 30000}'
    api /publishers/1/statements '{}'    # pays 24000, which is the 30000 less 20%
    api /publishers/1/uncollected        # 24000 on spring, and 32000 held on summer
    api /reports/unpaid-invoices

## Routes
Callers send a bearer token. Amounts are whole cents, and `fee_bps` is in hundredths of a percent. A list returns `items`, and a `next` to pass as `?after=` if there are more, and takes `?limit=`. An error has an `error` sentence, and a `code` if it's a 409 or a 422. A write that one account sends again within a day, with the same `Idempotency-Key` header, gets the first reply, or may get 503 while the first is still running. Issuing a token is the exception, and gives a new one each time. A field with `?` is optional.

| The admin (ADMIN_TOKEN) | |
|-|-|
| `POST /accounts`, `GET /accounts` | `name`, and a `role` of `finance`, or of `publisher` with a `publisher_id` |
| `POST /accounts/:id/token`, `DELETE /accounts/:id/token` | Issues a token in place of the last, or revokes it |

| Finance staff and the admin | |
|-|-|
| `POST /publishers`, `GET /publishers` | `name`, `fee_bps` |
| `PUT /publishers/:id/fee` | `fee_bps`, for invoices from now on |
| `POST /buyers`, `GET /buyers` | `name` |
| `POST /invoices` | As above |
| `GET /invoices?buyer_id=`, `/invoices/:id`, `/invoices/:id/lines` | What's billed, credited, collected and unpaid |
| `POST /payments` | As above. Without an `invoice_id`, all of it stays unapplied |
| `POST /payments/:id/applications` | `invoice_id`, `cents?`. Applies unapplied cash. It needs an `Idempotency-Key` and has no reference, so one that's sent again after a day, or from another account, is applied again |
| `GET /payments?buyer_id=&has_unapplied=`, `/payments/:id` | With what's unapplied, refunded and reversed, and `is_reversed` |
| `POST /payments/:id/withdrawals` | `reference`, `reason`, `invoice_id`. Makes all of the payment's cash on that invoice unapplied, and the payment stops naming it. The invoice is then treated as when a dispute is resolved |
| `POST /payments/:id/reversal` | `reference`, `reason`. Cancels all of the payment but its refunds, and treats each invoice that lost cash in the same way |
| `POST /payments/:id/refunds` | `reference`, `reason`, `cents?`. Records that unapplied cash, by default all of it, went back to the buyer |
| `GET /corrections?payment_id=` | Withdrawals, reversals and refunds, oldest first. None can be changed or undone |
| `POST /invoices/:id/disputes` | `reference`, `reason`, and `campaigns`, `line_ids` or both. Holds those lines, and moves held cash that no statement has released to the invoice's unpaid, undisputed lines |
| `POST /disputes/:id/resolve` | Lifts the hold, and moves cash from lines that are still held in the same way. If the buyer was right, issue the credit first |
| `GET /disputes?invoice_id=&is_open=`, `/disputes/:id` | |
| `POST /invoices/:id/credits` | `reference`, `reason`, and either `lines` of `line_id` and `cents`, or a `campaign` and `cents` |
| `GET /credits?invoice_id=`, `/credits/:id/lines` | |
| `GET /entries?payment_id=&credit_id=&dispute_id=&correction_id=&line_id=` | Whose cash went to or from which line, with its fee and share. Both sides of a move have the `dispute_id` of the dispute whose opening or resolving made it, and no other entry has one. Each entry that a correction causes, including offers and moves, has its `correction_id` instead |
| `POST /publishers/:id/statements` | `through?`, a moment with its zone, such as `2027-01-31T23:59:59Z`. Closes the next statement, which shows its `through` if it has one. Entries posted after that wait for a later statement, but it doesn't pay for cash that has left a line since. A cut-off that's still to come gets 422 `cutoff_in_future`, and one before the last statement's, or before that closed if it had none, gets 409 `cutoff_too_early`. The body may be left out |
| `GET /reports/unpaid-invoices` | Ranked by the publishers' money that each holds up |
| `GET /reports/cash` | All cash received, as shares, fees and unapplied cash. Refunded and reversed cash is shown apart, and doesn't count as received |
| `GET /reports/owed-back` | The publishers whose `payable_cents` is negative, with the largest debt first |

| A publisher for itself, and staff for any | |
|-|-|
| `GET /publishers/:id` | Its name and fee rate |
| `GET /publishers/:id/balance` | Its earnings: uncollected, held by a dispute, payable now and paid by statements |
| `GET /publishers/:id/uncollected` | The lines that it's still waiting on |
| `GET /publishers/:id/statements`, `…/:number`, `…/:number/lines` | |

`GET /healthz` needs no token. NOTES.md has the finer rules, and the open questions.

An invoice may have 10,000 lines in 20 MiB of JSON, and an invoice, a payment or a credit may be for 10¹² cents. Changes of money take turns, and other requests don't wait for them. One on the largest invoice takes a few seconds, and 0.4 to 1 s more for each earlier payment whose cash it moves. Reversing the first of 100 payments on it takes about 10 s, and a reversal takes about 3 s for each such invoice that it reaches. A statement takes about 1.5 s for each 10,000 lines, or 2.5 s with a cut-off, which also takes about 3 s for each million entries on those lines. A change that isn't done in ten minutes, counting its wait, is rolled back. That allows a statement of about four million lines, or two million with a cut-off, or a dispute, a credit or a correction that moves 600 to 1,500 payments on the largest invoice.

## How sure it is
**Proved,** of the functions that work out the amounts, for every call that returns:
- A payment gives an invoice's undisputed lines all that they can take, and not a cent more than was paid. It gives nothing to a held line, and takes from none. Each cent goes to the undisputed line that it leaves least paid, as a fraction of what's due, and in a tie to the earlier line (src/pro_rata.stet).
- Each of a payment's entries names a line that took cash, with that line's amount and the fee at its rate. Each line's entries add up to just its own new share and fee, and none of those is negative (src/entries.stet).
- Two part payments in a row, from any starting point, leave every line just as one payment of their sum does. Their entries give each line the same share and fee too (src/pro_rata.stet, src/entries.stet).
- Held lines give up all the unreleased cash that the undisputed ones can take, and no more. Each keeps its released cash, and no other line gives any. The most paid held line gives first, and in a tie the later one. Paying that cash to the undisputed lines leaves the invoice's total as it was, and no unreleased cash on a held line while an undisputed one is unpaid (src/pro_rata.stet).
- A credit takes back just what a line has collected beyond what's still due, and a move just what the line gives up, with its fee and share. Those are the line's newest cents, and each payment gets back as many of them as it brought (src/entries.stet).
- A withdrawal or a reversal takes from a line just the cash that its payment has there, in one entry that leaves the fee and share of the new total. The line then has none of that payment's cash, and all the rest in the same order. Each cent that stays is released just if it was before (src/entries.stet).
- A credit can be spread over a campaign just when that much is left to credit on it. Its parts add up to the credit, and go only to that campaign's lines. Each of those lines gets less than a cent more or less than its exact proportion, and no more than is left on it. A credit by lines is refused just when it names a line twice, one that isn't on the invoice, or one for more than is left (src/credits.stet).
- A statement with no cut-off releases all the new cash of the undisputed lines, each at its own rate, and none of a held line's. It takes off whatever a line has lost to credits, corrections and moves, unless other cash has replaced it, even held cash. It never releases more of a line than that has collected (src/payouts.stet).
- A statement with a cut-off does the same, but counts each line as it was at that moment, and never as more. If no cash has left the line since, it counts all that the line had then. If some has, it pays no more for the line than what's still there from before the cut-off. Cash that has left since is left out, unless it had already been released, and then taking it back waits for a later statement. It leaves out no more than these rules call for (src/payouts.stet, src/entries.stet).
- A statement's totals are the sums of its lines. It pays their share, less any shortfall that the last one carried forward, and carries forward any that's left (src/payouts.stet). So one with a cut-off can pay a publisher who owes money back for something later.

The proofs stop at those functions. These jobs around them are only tested:
- Loading the right lines, in the right order and each only once, passing one function's answer to the next, and saving the results.
- Noticing that there's held cash to move, and offering freed or waiting cash to other lines, payment by payment.
- Finding the lines that have a corrected payment's cash, and the entries that are after a cut-off.
- Keeping track of which cash has been released. Entries from a build before cut-offs don't record that, so all the cash that they took from a line counts as released.
- Refunds, balances and reports.

**Checked at run time:**
- Before a credit, a correction or a move takes cash from a line, the line's entries have to lead without a break from nothing to its total, and give no payment back more than it had there. The proofs about whose cash that is rely on that.
- Before each commit, Postgres checks that each payment equals its shares, fees and unapplied, refunded and reversed cash, that cash stays with its buyer, and that no line collects more than is due. It checks that just the disputed lines are held, and that they take and release no new cash. It checks that cash only leaves a line for a credit, a dispute or a correction. It checks that a payment's refunded and reversed cash equal its corrections, which never change, and that a reversed payment has no other cash. It checks that a new credit equals its lines. It checks that a statement has only its own publisher's collected cash, follows the last in number and balance, and never changes or gains a line. One with no cut-off must leave out no credit and no undisputed cash. With a cut-off, it checks that the moment is allowed, that the statement has no later cash, and that it leaves out no earlier credit. It must also have all of an undisputed line's earlier cash, less whatever has left that line since. It lets no payment, line, entry or correction be deleted (src/database.stet).

**Only tested:**
- The server as a whole. src/scenes/model.tests takes generated payments, applications, disputes, credits, corrections, fees and statements, with and without cut-offs, through it and through a model that moves one cent at a time. It compares refusals, entries, statements, balances, uncollected lines and all three reports. Its lines reach 250 billion cents, but its payments and credits are under 100.
- That undisputed lines end alike whether a payment or a dispute is recorded first. src/scenes/moves.tests tries both orders after generated histories, with and without corrections and cut-offs. It also checks that a correction changes no statement, bill or credit, and that no statement pays from cash that has gone.
- That a cut-off loses no cent, and that closing a statement moves none. src/scenes/moves.tests checks both over generated histories.
- Which lines get the odd cents of a campaign's credit.
- Who may see and do what. src/scenes/privacy.tests checks that a publisher's replies are the same, byte for byte, when others on its invoice have different amounts, disputes, credits, fees or statements, as long as its own lines collect the same. It doesn't compare timing. NOTES.md says what a publisher can still work out.
- Races, retries and crashes, and what happens while a change waits for its turn (src/scenes/turns.tests). The scripts in test/ and slow/ run the built program at its limits.
