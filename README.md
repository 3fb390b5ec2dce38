# Publishers paid when buyers pay

An advertising exchange's HTTP service, on Postgres. It links each line of a buyer's invoice to the publisher behind it, traces payments and credits to those lines, takes the exchange's fee, and releases each publisher's share on numbered statements as its money is collected. A statement says how much to pay. Sending that money is left to you.

## Running it
Build it with `stet build`. It needs Postgres 14 or later, and creates its own tables. Any number of copies can share a database.

    export ADMIN_TOKEN=$(openssl rand -hex 16)
    kit/bin/with-database tmp/main &

That starts a development database, unless DATABASE_URL names one. The server listens on HOST and PORT, by default 127.0.0.1:8080, and HOSTS lists any other names that it answers to. Once it says `ready`:

    api() { curl -sS "127.0.0.1:8080$1" -H "Authorization: Bearer $ADMIN_TOKEN" -H 'Content-Type: application/json' ${2:+-d "$2"}; echo; }
    api /publishers '{"name": "Daily News", "fee_bps": 2000}'
    api /buyers '{"name": "Acme"}'
    api /invoices '{"buyer_id": 1, "number": "INV-1", "due_on": "2027-03-31", "lines": [
      {"publisher_id": 1, "campaign": "spring", "site": "news.example", "impressions": 120000, "billed_cents": 60000},
      {"publisher_id": 1, "campaign": "summer", "site": "news.example", "impressions": 80000, "billed_cents": 40000}]}'
    api /invoices/1/disputes '{"reference": "D-1", "reason": "Wrong region", "campaigns": ["summer"]}'
    api /payments '{"buyer_id": 1, "invoice_id": 1, "reference": "wire 1", "received_on": "2027-03-01", "cents": 30000}'
    api /publishers/1/statements '{}'    # pays 24000, which is the 30000 less 20%
    api /publishers/1/uncollected        # 24000 on spring, and 32000 held on summer
    api /reports/unpaid-invoices

## Routes
Callers send a bearer token. Amounts are whole cents, and `fee_bps` is in hundredths of a percent. A list returns `items`, and a `next` to pass as `?after=` if there are more, and takes `?limit=`. An error has an `error` sentence, and a `code` if it's a 409 or a 422. A write that's sent again with the same `Idempotency-Key` header gets the first reply. A field with `?` is optional.

| The admin (ADMIN_TOKEN) | |
|-|-|
| `POST /accounts`, `GET /accounts` | `name`, and a `role` of `finance`, or of `publisher` with a `publisher_id` |
| `POST /accounts/:id/token`, `DELETE /accounts/:id/token` | Issues a token in place of the last, or revokes it |

| Finance staff and the admin | |
|-|-|
| `POST /publishers`, `GET /publishers` | `name`, `fee_bps` |
| `PUT /publishers/:id/fee` | `fee_bps`, for invoices from now on |
| `POST /buyers`, `GET /buyers` | `name` |
| `POST /invoices` | As above |
| `GET /invoices?buyer_id=`, `/invoices/:id`, `/invoices/:id/lines` | What's billed, credited, collected and unpaid |
| `POST /payments` | As above. Without an `invoice_id`, all of it stays unapplied |
| `POST /payments/:id/applications` | `invoice_id`, `cents?`. Applies unapplied cash, and needs an `Idempotency-Key` |
| `GET /payments?buyer_id=&has_unapplied=`, `/payments/:id` | |
| `POST /invoices/:id/disputes` | `reference`, `reason`, and `campaigns`, `line_ids` or both |
| `POST /disputes/:id/resolve` | Lifts the hold. If the buyer was right, issue the credit first |
| `GET /disputes?invoice_id=&is_open=`, `/disputes/:id` | |
| `POST /invoices/:id/credits` | `reference`, `reason`, and either `lines` of `line_id` and `cents`, or a `campaign` and `cents` |
| `GET /credits?invoice_id=`, `/credits/:id/lines` | |
| `GET /entries?payment_id=&credit_id=&line_id=` | Whose cash went to or from which line, with its fee and share |
| `POST /publishers/:id/statements` | Closes the next statement |
| `GET /reports/unpaid-invoices` | Ranked by the publishers' money that each holds up |
| `GET /reports/cash` | All cash received, as shares, fees and unapplied cash |

| A publisher for itself, and staff for any | |
|-|-|
| `GET /publishers/:id` | Its name and fee rate |
| `GET /publishers/:id/balance` | Its earnings: uncollected, held by a dispute, payable now and paid by statements |
| `GET /publishers/:id/uncollected` | The lines that it's still waiting on |
| `GET /publishers/:id/statements`, `…/:number`, `…/:number/lines` | |

`GET /healthz` needs no token. NOTES.md has the finer rules, and the open questions.

An invoice may have 10,000 lines, and an invoice, a payment or a credit may be for 10¹² cents. Changes of money take turns. One on the largest invoice takes a second or two, and about 0.4 s more for each earlier payment whose cash it moves, up to a limit of ten minutes.

## How sure it is
**Proved,** of the functions that work out the amounts, for every call that returns:
- A payment gives an invoice's undisputed lines all that they can take, and not a cent more than was paid. It gives nothing to a held line, and takes from none (src/pro_rata.stet).
- Two part payments in a row leave every line just as one payment of their sum does, from any starting point. A line's fee and share depend only on its total (src/pro_rata.stet, src/money.stet).
- The cash that lines take is exactly their fees plus their shares, and none of those is negative (src/entries.stet).
- A statement releases the whole share of the undisputed lines that it's given, and no new cash of a held one. It never pays more than their collected share that isn't yet released, less what the publisher owes back (src/payouts.stet).

Loading the right lines for those functions, and saving their answers, is not proved.

**Checked at run time:**
- A credit takes back just what a line has collected beyond what's still due.
- Before each commit, Postgres checks that each payment equals its shares, fees and unapplied cash, that cash stays with its buyer, and that no line collects more than is due. It checks that just the disputed lines are held, and that they take and release no new cash. It checks that a statement has only its own publisher's collected cash, follows the last in number and balance, and never changes (src/database.stet).

**Only tested:** that a part payment is shared in proportion, which payment a credit's cash goes back to, how a campaign's credit is spread, the balances and reports, who may see and do what, and races, retries and crashes. The tests in src/scenes run the whole server, and compare it with a model that moves one cent at a time. The scripts in test/ and slow/ run the built program at its limits.
