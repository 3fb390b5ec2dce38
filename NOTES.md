# Notes

## Open questions about the spec
SPEC.md is a short brief. This has the answer that the program gives today.

- **Can cash leave again?** No. The spec gives a collected cent three places to go, so there are no refunds, and a payment that bounces or was mistyped can't be reversed. Nor can cash that was applied to the wrong invoice.

## Rules that must always hold
1. A publisher is paid only from money collected for its own lines, and never twice for the same cent.
2. A dispute holds only the lines that it names.
3. Every collected cent goes to a publisher, the fee or unapplied cash.
4. Several part payments end in the same shares as one full payment.
5. No payment or credit is counted twice, and no line collects more than the buyer owes on it.
6. A publisher's statements are numbered 1, 2, 3 with no gaps, and a closed one never changes.
7. A publisher sees only its own lines and statements, and changes nothing.
8. No unreleased cash waits on a disputed line while an undisputed line of that invoice is unpaid. The exception is a dispute from before cash moved, until another is opened or resolved on its invoice.
9. The undisputed lines end with the same cash whether a payment is recorded just before a dispute or just after it.
10. Moving cash makes and loses no cent, and never changes what any publisher has been paid.

## Other rules
- Every amount is whole cents of one currency, and there's no tax.
- Once a token is revoked or replaced, changes of money that it sent and that are still waiting for their turn get 401. One that already has its turn finishes.
- A part payment is shared in proportion, so a buyer can't choose which lines it pays, except by disputing the others. Each cent goes to the undisputed line that it leaves least paid, as a fraction of what's due, and in a tie to the earlier line. So a line that was held catches up first.
- A change is dated when it has its turn, and not when it was sent. A payment is older or newer by when it was recorded, whatever its `received_on`. A line's newest cash is what reached that line last, even if it's an older payment's.
- The fee is a rate for each publisher, charged on collected cash only, and rounded down on each line. A line keeps the rate that its publisher had when it was invoiced.
- An invoice can't be edited or deleted. To cancel one, credit it.
- Names of publishers and of buyers are unique, and so are invoice numbers. A payment's reference is unique for its buyer, and a credit's or a dispute's for its invoice. All are compared exactly, as campaigns are.
- A payment's cash only goes to its own buyer's invoices.
- An application needs no reference, and no change may take over ten minutes. README.md gives both limits.
- A dispute keeps new cash from its lines, and their unreleased cash off statements. It doesn't take back what a statement has already released.
- A line is held until every dispute that names it is resolved. Resolving one offers the invoice the unapplied cash of the payments that named that invoice, oldest first. Any other unapplied cash waits for staff.
- Whenever a dispute is opened or resolved, unreleased cash on any of the invoice's held lines moves to its undisputed lines, as far as those are unpaid. The rest stays held, and none becomes unapplied. On resolving, the waiting unapplied cash goes first.
- Each cent that moves leaves the held line that's most paid, as a fraction of what's due, and in a tie the later line. A line gives up its newest cash first, and keeps what its statements have of it.
- The undisputed lines share moved cash as they would a payment, at their own fee rates, the oldest payment's first. It stays that payment's cash, and doesn't go back when the dispute is resolved.
- A payment's cents that are next to each other on a line leave it in one entry of a move.
- A credit cancels a line's unpaid part first, and then takes back its newest cash. That cash is offered to the invoice's other undisputed lines, and the rest is its payment's unapplied cash again.
- A campaign's credit is spread in proportion to what's left to credit on its lines. An odd cent goes to the line that rounding down cost the most, and in a tie to the earlier. No line is credited more than it was billed.
- A credit that comes after the publisher was paid falls on the publisher whose line it names, and the exchange gives back its fee. The share comes off that publisher's next statements. The exchange carries the debt meanwhile, even if it has then paid out more than it received, and no publisher waits for another's debt to be recovered.
- A held line can be credited, and that comes off the next statement in spite of the hold.
- A statement has everything up to the moment that staff close it, and no period. It's refused if no line has anything new. One that comes to less than nothing pays 0, and carries the rest forward.
- A publisher sees the buyer, the number and the due date of an invoice that has its lines, and none of that invoice's other amounts. Another publisher's records get 404.
- A publisher may work out some things about a shared invoice. Its own lines tell it roughly what fraction is paid, a jump can hint at another's dispute or credit, and the gaps between its line ids tell it how many lines others have.
