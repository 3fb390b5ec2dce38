# Notes

## Open questions about the spec
SPEC.md is a short brief. These have the answer that the program gives today.

- **Does a statement pay for cash that was on a line at its cut-off, and has left since?** No, though the entry that took it is after the cut-off. Paying for cash that has been reversed, withdrawn, credited or moved would break rules 1 and 12. So it leaves that cash out, and can then show less than that month's entries. Cash that came after the cut-off doesn't make up for it, even if it's the same payment's. If the cash had been released before it left, taking it back waits for a later statement, but meanwhile the line is paid no more than it still has of its cash from the cut-off.

## Rules that must always hold
1. A publisher is paid only from money collected for its own lines, and never twice for the same cent.
2. A dispute holds only the lines that it names.
3. Every collected cent goes to a publisher, the fee or unapplied cash. Cash that's refunded or reversed no longer counts as collected.
4. Several part payments end in the same shares as one full payment.
5. No payment or credit is counted twice, and no line collects more than the buyer owes on it.
6. A publisher's statements are numbered 1, 2, 3 with no gaps, and a closed one never changes.
7. A publisher sees only its own lines and statements, and changes nothing.
8. No unreleased cash waits on a disputed line while an undisputed line of that invoice is unpaid. The exception is a dispute from before cash moved, until another is opened or resolved on its invoice, or a correction takes cash from it.
9. The undisputed lines end with the same cash whether a payment is recorded just before a dispute or just after it.
10. Moving cash makes and loses no cent, and never changes what any publisher has been paid.
11. Each payment equals its cash on lines, plus its unapplied, refunded and reversed cash.
12. No refunded or reversed cent ever reaches a line again, or is paid out by a later statement.
13. A correction changes no closed statement, and nothing that a buyer was billed or credited. It can't be changed or undone.
14. A cut-off loses no cent. Once a statement without one has closed, each of that publisher's undisputed lines has just its collected cash, fee and share on its statements.
15. Closing a statement, with a cut-off or without, moves no cash between lines or payments.

## Other rules
- Every amount is whole cents of one currency, and there's no tax.
- Once a token is revoked or replaced, changes of money that it sent and that are still waiting for their turn get 401. One that already has its turn finishes.
- A part payment is shared in proportion, so a buyer can't choose which lines it pays, except by disputing the others. Each cent goes to the undisputed line that it leaves least paid, as a fraction of what's due, and in a tie to the earlier line. So a line that was held catches up first.
- A change is dated when it has its turn, and not when it was sent. A payment is older or newer by when it was recorded, whatever its `received_on`. A line's newest cash is what reached that line last, even if it's an older payment's.
- The fee is a rate for each publisher, charged on collected cash only, and rounded down on each line. A line keeps the rate that its publisher had when it was invoiced.
- An invoice can't be edited or deleted. To cancel one, credit it.
- Names of publishers and of buyers are unique, and so are invoice numbers. A payment's reference is unique for its buyer, even once it's reversed. A credit's or a dispute's is unique for its invoice, and a correction's, of whatever kind, for its payment. All are compared exactly, as campaigns are.
- A payment's cash only goes to its own buyer's invoices.
- An application needs no reference, and no change may take over ten minutes. README.md gives both limits.
- A cent is released once a statement of its publisher closes while it's on an undisputed line, even one that the statement doesn't list, unless it reached that line after the statement's cut-off. That ends when it leaves the line. A statement that's refused releases nothing.
- A dispute keeps new cash from its lines, and lets no statement pay more for them. It doesn't take back released cash.
- A line is held until every dispute that names it is resolved. Resolving one offers the invoice the unapplied cash of the payments that name that invoice, oldest first. Any other unapplied cash waits for staff.
- Whenever a dispute is opened or resolved, unreleased cash on any of the invoice's held lines moves to its undisputed lines, as far as those are unpaid. The rest stays held, and none becomes unapplied. On resolving, the waiting unapplied cash goes first.
- Each cent that moves leaves the held line that's most paid, as a fraction of what's due, and in a tie the later line. A line gives up its newest cash first, and keeps its released cash.
- The undisputed lines share moved cash as they would a payment, at their own fee rates, the oldest payment's first. It stays that payment's cash, and doesn't go back when the dispute is resolved.
- A payment's cents that are next to each other on a line leave it in one entry of a move.
- A credit cancels a line's unpaid part first, and then takes back its newest cash. That cash is offered to the invoice's other undisputed lines, and the rest is its payment's unapplied cash again.
- A campaign's credit is spread in proportion to what's left to credit on its lines. An odd cent goes to the line that rounding down cost the most, and in a tie to the earlier. No line is credited more than it was billed.
- A credit that comes after the publisher was paid falls on the publisher whose line it names, and the exchange gives back its fee. The share comes off that publisher's next statements. The exchange carries the debt meanwhile, even if it has then paid out more than it received, and no publisher waits for another's debt to be recovered.
- A held line can be credited, and that comes off the next statement in spite of the hold.
- A correction is refused for an unknown payment or invoice first, then for a repeated reference, then because its payment is reversed, and last for having no cash to act on.
- A withdrawal needs cash on that invoice. So a payment that has none there keeps naming it, and a later correction or resolved dispute may still offer it the cash. Staff can apply the cash elsewhere or refund it first.
- If a refunded payment then bounces, the refund stands. Getting it back is done outside this service.
- A withdrawal or a reversal takes just its payment's cash from each line, held or not, in one entry. The line's other cash keeps its order. The entry's fee and share take the line to those of its new total, so they may not be the ones that the payment brought.
- Each invoice that lost cash to a correction is then treated as when a dispute is resolved: it's offered waiting cash, and then held cash moves. No other invoice is offered anything, even one that a withdrawn payment still names.
- A reversal cancels all of a payment but its earlier refunds, even if that leaves 0. The payment still shows the invoice that it named.
- Cash that a publisher was paid for and a correction took comes off its next statements, as with a late credit, unless other cash has replaced it on that line by then. Unreleased cash on a held line counts as replacing it, but can still move, and the publisher then owes it back.
- A statement counts the entries posted at or before its cut-off, or all of them if it has none. A payment's `received_on` plays no part, and what's held goes by the disputes that are open when it closes. It's refused if no line has anything new. One that comes to less than nothing pays 0, and carries the rest forward.
- A cut-off can't be later than when its statement has its turn. Nor can it be before the last statement's, or before that one closed if it had none. Both refusals come before `nothing_to_state`.
- A cut-off is kept to the microsecond, and shown in UTC. A null `through` is the same as none.
- Each entry has its own `posted_at`, so a cut-off can fall among the entries of one change. If a line's entries are dated out of order, as after the database's clock is set back, all from the first that's after the cut-off wait.
- Balances and reports have no cut-off, so `payable_cents` is what a statement without one would pay.
- A publisher sees the buyer, the number and the due date of an invoice that has its lines, and none of that invoice's other amounts. Another publisher's records get 404.
- A publisher may work out some things about a shared invoice. Its own lines tell it roughly what fraction is paid, a jump can hint at another's dispute or credit, and the gaps between its line ids tell it how many lines others have.
