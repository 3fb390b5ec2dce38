# Reviews

## 2027-01-09, at afd592a (statements with cut-offs)
I found two bugs, and no wrong amount.

### What I tried
All of it was over HTTP, against `stet run` on Postgres 15.
- 600 random histories of 70 steps, six at a time, against a cent-by-cent model that I wrote for this review. They mixed payments, applications, disputes, credits by line, all three corrections, and statements with and without cut-offs. Lines, unapplied cash, statements and `payable_cents` all agreed.
- 26 odd values of `through`, odd bodies, dates, names and cursors, and amounts of 10¹² cents.
- A stranger and another publisher on the reading routes, repeated keys and references, 400 racing payments and statements, and `kill -9` during a statement followed by a retry.
- 10,000-line invoices on new, small and larger databases, and one payment applied to 400 invoices of 300 lines and then reversed (46 s).

### Bugs, worst first
**1. After some small disputes, a large one takes minutes, and every other change of money waits for it.**
- Input: start on an empty database, with one buyer and one publisher. Sixty times, add an invoice of three lines of one campaign, dispute that campaign, and resolve it. Leave the server idle for 90 seconds. Then add an invoice of 10,000 lines of `spring`, at 1,000 cents each, and send `POST /invoices/:id/disputes` with `"campaigns": ["spring"]`. Repeat that with new references or new invoices.
- Right answer: 201 in a few seconds. README.md says so of a change on the largest invoice, and this one moves no cash. On a database with no earlier disputes, the same requests took 0.6 to 1.2 s.
- What it did: the first took 37 s and the second 68 s. Later ones took 91, 112 and 131 s. A one-cent payment for another invoice, sent a second into the 112 s one, waited 111 s. On a second database like it, the times rose from 33 s to 133 s, and were 128 and 164 s after restarting both the server and Postgres. Postgres showed the request in `commit` whenever I looked. The replies were right.
- It depends on the history. I saw it on four databases, whose 40 to 70 earlier disputes named one to three lines each. I didn't see it after 68 disputes of ten lines, or after 2,500 of one line.

**2. A refused write that's sent again with its `Idempotency-Key` is carried out.** This is minor, and README.md may be what's wrong.
- Input: dispute every line of an invoice of 100,000. Record a payment of 50,000 that names no invoice, and apply it to the invoice with the key K, which gets 409 `nothing_to_collect`. Resolve the dispute, and send the same application with K from the same account.
- Right answer: the same 409. README.md says that such a repeat "gets the first reply", and that issuing a token is the exception.
- What it did: 201, and it applied the 50,000. A statement that got `nothing_to_state` likewise closed when it was sent again after a payment.

### For the owner to decide
These look deliberate, or the ticket allows them, but each could hurt someone. The invoices are the ticket's: 60,000 for A at 20%, and 40,000 for B at 10%.
1. **A cut-off in the URL is ignored without a word.** Note T, pay 100,000, and send `POST /publishers/A/statements?through=T` with no body. That closes a statement with no cut-off, which pays 48,000 and can't be undone. T in the body then gets `cutoff_too_early`. A misspelled field in the body gets 400. Should this too?
2. **A cut-off can pay a publisher whose earlier payout is already known to have bounced.** Pay one invoice, close A's statement, pay a second, note T, and reverse the first payment. A's `payable_cents` is 0, but its statement through T pays 48,000, and it then owes 48,000 back. The ticket asks for this, but the reply gives no warning.
3. **A statement can show less than the month's books** (the open question in NOTES.md), even when the cash is back where it was. Pay 100,000, note T, withdraw the payment, and apply it to the same invoice again. A's statement through T gets `nothing_to_state`, though the line had 60,000 then and has it now.
4. **Disputed cash can cover a bounced payment.** Pay 100,000, close B's statement, and reverse the payment. Pay 100,000 again, dispute summer, and pay a second invoice. B shows 0 held and is paid another 36,000. So it has had 72,000, and half of that rests on disputed cash that no statement released.
5. **An application that's retried from another account is applied twice,** and README.md says the same of one retried after a day. The same 10,000 with the same key, from the admin and then from a finance account, applied 20,000.
6. **A cut-off can split one payment.** Pay 100,000, and take T as the `posted_at` of spring's entry. Through T, A is paid 48,000 and B gets `nothing_to_state`. A payment that's being recorded at midnight could fall in two months.

## 2027-01-09, at fbdcdc2 (where the last review didn't look)
I found one new bug, and no wrong amount. The code hasn't changed since the review above, so its two bugs are still open.

### What I tried
All of it was over HTTP, against `stet run` on Postgres 15.
- A year of an exchange with 500 publishers, 100 buyers and over a million lines, with disputes, credits, reversals and monthly statements. After each month I timed the three reports, the main lists, and a large and a small publisher's pages.
- Payments, credits, reversals and statements of 10,000 lines, after a history of small ones and an idle spell.
- Paging the ranked reports through ties, and the largest pages of disputes and corrections.
- A publisher's token and no token on the writing routes, a finance token on the admin's, and repeated and reused keys.
- Hanging up during an application and then sending eight retries at once, and cutting the database's connections at five points of one. Each was applied just once.
- Stalled uploads, 40 of the largest invoices at once, a chunked body, and odd numbers, references and query strings.

### Bugs
**1. A large publisher's statement lines sometimes get 504 after 30 s.**
- Input: start on an empty database, with 500 publishers and 100 buyers. Give each buyer an invoice of 1,000 lines of 1,000 cents, and pay it in full. Three lines in every ten are publisher 1's, and the rest go to the other 499 in turn. Close every publisher's statement. Do that four times, as for four months, and leave the server idle for 90 seconds. Then send `GET /publishers/1/statements/4/lines` a dozen times, one after another.
- Right answer: 200 each time, with the first 500 of that statement's 30,000 lines. It's a small part of the size that README.md allows, and nothing else was running on that server.
- What it did: the first seven requests got 200 in 0.3 s, and the next three each got 504 after 30 s. On a second database, whose invoices were 90% paid, nine got 200 and the next three got 504. When the publisher paged through the statement with its own token, all 60 pages came, but four took 4 to 6 s, against 0.1 s for most.
- It depends on the history, and on earlier requests. I saw it on four databases, once just after a restart, and in the fourth and sixth months of the year above. A later retry can succeed. I didn't see it on smaller databases, after that year's twelfth month, or just after 100 small publishers had read their statements. Payments and another publisher's balance weren't held up.

This may be related to the slow dispute above, and I don't count it apart. Take one invoice of three lines through 1,000 rounds of a payment, a statement and a credit, and leave the server idle for 90 seconds. Two payments on a new invoice of 10,000 lines then took 10 and 14 s, and its statement with a cut-off took 24 s. On the next such invoice, each took 2 s.

### For the owner to decide
These look deliberate, or NOTES.md allows them, but each could hurt someone. The invoice is the ticket's: 60,000 of spring for A at 20%, and 40,000 of summer for B at 10%.
1. **A reference with a stray space counts a payment twice.** Record 50,000 as `"wire 1"`, and again as `"wire 1 "`. Both get 201, and A's statement pays 48,000 where the one wire covers 24,000. Should spaces at either end be refused?
2. **Undoing a withdrawal leaves a publisher's paid cash open to a dispute.** Pay 50,000, and close B's statement, which pays 18,000. Withdraw the payment, and apply it to the same invoice again. B's next statement gets `nothing_to_state`, so it releases nothing. Dispute summer: its 20,000 moves to spring, and B owes 18,000 back. B owes nothing if there was no withdrawal, or if one cent on another invoice had let that statement close.
3. **The report of unpaid invoices can list a buyer who has paid in full, and leave out held money.** Dispute summer and then pay 100,000. The report has 40,000 unpaid, with no sign that the cash is waiting. Pay first and then dispute, and the invoice isn't in the report, though it holds up the same 36,000. B's balance then has 36,000 held, but its `/uncollected` is empty, so B can't see which line that is.
4. **A refund's amount in the URL is ignored, and all of the cash is refunded.** With 5,000 unapplied, `POST /payments/:id/refunds?cents=10` records a refund of 5,000, which can't be undone. This is like `?through=` above. An unknown filter is ignored too, so `GET /entries?publisher_id=99` lists every publisher's entries to staff.
5. **Resolving a dispute ignores its body.** Dispute summer, pay 100,000, and resolve with `{"credit_cents": 40000}`. That gets 200 and credits nothing, and B's statement pays 36,000. Other changes of money that I tried give 400 for an unknown field.
6. **A payment that's dated in the future is paid out now.** Record 100,000 with a `received_on` a year from today, and A's statement pays 48,000. `9999-12-31` is accepted too. README.md's own example uses a date that's still to come.
