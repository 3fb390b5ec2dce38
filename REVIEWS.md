# Reviews

## 2027-01-09, at afd592a (statements with cut-offs)
I found two bugs, and no wrong amount.

### What I tried
All of it was over HTTP, against `stet run` on Postgres 15.
- 600 random histories of 70 steps, six at a time, against a cent-by-cent model that I wrote for this review. They mixed payments, applications, disputes, credits by line, all three corrections, and statements with and without cut-offs. Lines, unapplied cash, statements and `payable_cents` all agreed.
- 26 odd values of `through`, odd bodies, dates, names and cursors, and amounts of 10¹² cents.
- A stranger and another publisher on the reading routes, repeated keys and references, 400 racing payments and statements, and `kill -9` during a statement followed by a retry.
- 10,000-line invoices on new, small and larger databases, and one payment applied to 400 invoices of 300 lines and then reversed (46 s).

### Bugs, worst first
**1. After some small disputes, a large one takes minutes, and every other change of money waits for it.**
- Input: start on an empty database, with one buyer and one publisher. Sixty times, add an invoice of three lines of one campaign, dispute that campaign, and resolve it. Leave the server idle for 90 seconds. Then add an invoice of 10,000 lines of `spring`, at 1,000 cents each, and send `POST /invoices/:id/disputes` with `"campaigns": ["spring"]`. Repeat that with new references or new invoices.
- Right answer: 201 in a few seconds. README.md says so of a change on the largest invoice, and this one moves no cash. On a database with no earlier disputes, the same requests took 0.6 to 1.2 s.
- What it did: the first took 37 s and the second 68 s. Later ones took 91, 112 and 131 s. A one-cent payment for another invoice, sent a second into the 112 s one, waited 111 s. On a second database like it, the times rose from 33 s to 133 s, and were 128 and 164 s after restarting both the server and Postgres. Postgres showed the request in `commit` whenever I looked. The replies were right.
- It depends on the history. I saw it on four databases, whose 40 to 70 earlier disputes named one to three lines each. I didn't see it after 68 disputes of ten lines, or after 2,500 of one line.

**2. A refused write that's sent again with its `Idempotency-Key` is carried out.** This is minor, and README.md may be what's wrong.
- Input: dispute every line of an invoice of 100,000. Record a payment of 50,000 that names no invoice, and apply it to the invoice with the key K, which gets 409 `nothing_to_collect`. Resolve the dispute, and send the same application with K from the same account.
- Right answer: the same 409. README.md says that such a repeat "gets the first reply", and that issuing a token is the exception.
- What it did: 201, and it applied the 50,000. A statement that got `nothing_to_state` likewise closed when it was sent again after a payment.

### For the owner to decide
These look deliberate, or the ticket allows them, but each could hurt someone. The invoices are the ticket's: 60,000 for A at 20%, and 40,000 for B at 10%.
1. **A cut-off in the URL is ignored without a word.** Note T, pay 100,000, and send `POST /publishers/A/statements?through=T` with no body. That closes a statement with no cut-off, which pays 48,000 and can't be undone. T in the body then gets `cutoff_too_early`. A misspelled field in the body gets 400. Should this too?
2. **A cut-off can pay a publisher whose earlier payout is already known to have bounced.** Pay one invoice, close A's statement, pay a second, note T, and reverse the first payment. A's `payable_cents` is 0, but its statement through T pays 48,000, and it then owes 48,000 back. The ticket asks for this, but the reply gives no warning.
3. **A statement can show less than the month's books** (the open question in NOTES.md), even when the cash is back where it was. Pay 100,000, note T, withdraw the payment, and apply it to the same invoice again. A's statement through T gets `nothing_to_state`, though the line had 60,000 then and has it now.
4. **Disputed cash can cover a bounced payment.** Pay 100,000, close B's statement, and reverse the payment. Pay 100,000 again, dispute summer, and pay a second invoice. B shows 0 held and is paid another 36,000. So it has had 72,000, and half of that rests on disputed cash that no statement released.
5. **An application that's retried from another account is applied twice,** and README.md says the same of one retried after a day. The same 10,000 with the same key, from the admin and then from a finance account, applied 20,000.
6. **A cut-off can split one payment.** Pay 100,000, and take T as the `posted_at` of spring's entry. Through T, A is paid 48,000 and B gets `nothing_to_state`. A payment that's being recorded at midnight could fall in two months.
