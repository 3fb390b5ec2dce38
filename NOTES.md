# Notes

## Open questions about the spec
SPEC.md is a short brief. Each of these has the answer that the program gives today.

- **Who bears a credit that comes after the publisher was paid?** The publisher whose line it names, and the exchange gives back its fee. The share comes off that publisher's next statements. Until then it has been paid more than is collected for it, and nothing asks it to send money back.
- **May the exchange pay out more than it has received?** After such a credit, yes. The freed cash pays the invoice's other lines, though it has been paid out once already. With two lines of 100 and a payment of 100, paying the first publisher its 50 and then crediting its line lets the second be paid 100, so 150 goes out. The alternative is to make the second wait until the first's 50 is recovered.
- **How is a part payment shared?** In proportion, over the invoice's undisputed lines. A buyer can't choose which lines it pays, except by disputing the others.
- **What does a dispute hold?** Both new cash and cash that's collected but isn't on a statement yet. It doesn't take back what a statement has already released.
- **Should a dispute move cash that came before it?** It doesn't. If a buyer pays 900 of 1000 because it disputes a line of 100, and staff record the payment first, that line keeps 90 and the undisputed ones are 90 short until more is paid or the line is credited. So record the dispute first. The alternative is to move a disputed line's unreleased cash to the other lines.
- **What is the fee?** A rate for each publisher, charged on collected cash only, and rounded down on each line.
- **Can cash leave again?** No. The spec gives a collected cent three places to go, so there are no refunds, and a payment that bounces or was mistyped can't be reversed. Nor can cash that was applied to the wrong invoice.
- **Should an application have a reference?** It has only its `Idempotency-Key`, so one that's sent again after a day, or from another account, is applied again.
- **Is ten minutes enough for any change?** One that needs longer fails on every try, and holds up the others each time. That would take a statement of about four million lines, or a dispute or a credit that moves some 1,500 payments on an invoice of 10,000. The alternative is to let those be done in parts.
- **What may a publisher work out about a shared invoice?** It's shown none of the others' amounts. But its own lines are paid in proportion, so they tell it roughly what fraction of the invoice is paid, and a jump can hint at another's dispute or credit. Ids count up across the exchange, so the gaps between its line ids tell it how many lines others have.
- **Is there more than one currency, or any tax?** No. Every amount is whole cents of one currency.

## Rules that must always hold
1. A publisher is paid only from money collected for its own lines, and never twice for the same cent.
2. A dispute holds only the lines that it names.
3. Every collected cent goes to a publisher, the fee or unapplied cash.
4. Several part payments end in the same shares as one full payment.
5. No payment or credit is counted twice, and no line collects more than the buyer owes on it.
6. A publisher's statements are numbered 1, 2, 3 with no gaps, and a closed one never changes.
7. A publisher sees only its own lines and statements, and changes nothing.

## Other rules
- Once a token is revoked or replaced, changes of money that it sent and that are still waiting for their turn get 401. One that already has its turn finishes.
- Each cent of a payment goes to the undisputed line that it leaves least paid, as a fraction of what's due, and in a tie to the earlier line. So a line that was held catches up first.
- A change is dated when it has its turn, and not when it was sent. Cash is older or newer by when it was recorded, whatever its `received_on`.
- A line keeps the fee rate that its publisher had when it was invoiced.
- An invoice can't be edited or deleted. To cancel one, credit it.
- Names of publishers and of buyers are unique, and so are invoice numbers. A payment's reference is unique for its buyer, and a credit's or a dispute's for its invoice. All are compared exactly, as campaigns are.
- A payment's cash only goes to its own buyer's invoices.
- A line is held until every dispute that names it is resolved. Resolving one offers the invoice the unapplied cash of the payments that named that invoice, oldest first. Any other unapplied cash waits for staff.
- A credit cancels a line's unpaid part first, and then takes back its newest cash. That cash is offered to the invoice's other undisputed lines, and the rest is its payment's unapplied cash again.
- A campaign's credit is spread in proportion to what's left to credit on its lines. An odd cent goes to the line that rounding down cost the most, and in a tie to the earlier. No line is credited more than it was billed.
- A held line can be credited, and that comes off the next statement in spite of the hold.
- A statement has everything up to the moment that staff close it, and no period. It's refused if no line has anything new. One that comes to less than nothing pays 0, and carries the rest forward.
- A publisher sees the buyer, the number and the due date of an invoice that has its lines, and none of that invoice's other amounts. Another publisher's records get 404.
