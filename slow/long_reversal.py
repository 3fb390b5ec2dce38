#!/usr/bin/env python3
"""Reverses a payment from under a million entries on the largest invoice, one that's on a thousand
invoices, and one that's on ten of the largest. It takes four minutes.

Run it with PROGRAM, PORT and an empty database's DATABASE_URL set.
"""
import os
import sys

sys.path.insert(0, os.path.join(os.path.dirname(__file__), "..", "test"))
from exchange import running, timed

LINES, PARTS, BILLED = 10_000, 100, 100_000

with running(int(os.environ["PORT"])) as server:
    buyer = server.create("/buyers", name="Acme")["id"]
    publisher = server.create("/publishers", name="Network", fee_bps=0)["id"]
    line = dict(publisher_id=publisher, campaign="spring", site="a.example", impressions=1, billed_cents=BILLED)

    def add_invoice(number, lines):
        return server.create("/invoices", buyer_id=buyer, number=number, due_on="2027-03-31", lines=[line] * lines)["id"]

    def pay(invoice, reference, cents):
        return server.create("/payments", buyer_id=buyer, invoice_id=invoice, reference=reference,
                             received_on="2027-03-01", cents=cents)["id"]

    def reverse(name, payment):
        timed(name, lambda: server.create(f"/payments/{payment}/reversal", reference="V-1", reason="Bounced"))
        assert server.get("/reports/cash")["share_cents"] == (PARTS - 1) * part

    invoice, part = add_invoice("INV-0", LINES), LINES * BILLED // PARTS
    dispute = server.create(f"/invoices/{invoice}/disputes", reference="D-1", reason="Late", campaigns=["spring"])
    payments = [pay(invoice, f"part {i}", part) for i in range(PARTS)]
    server.expect(200, "POST", f"/disputes/{dispute['id']}/resolve")
    server.create(f"/publishers/{publisher}/statements")
    reverse("the first of 100 payments", payments[0])
    assert server.get("/reports/owed-back")["items"][0]["owed_cents"] == part

    for invoices, lines in [(1000, 10), (10, LINES)]:
        payment = pay(None, f"wire {invoices}", invoices * lines * BILLED)
        for i in range(invoices):
            server.create(f"/payments/{payment}/applications", invoice_id=add_invoice(f"INV-{invoices}-{i}", lines))
        reverse(f"a payment on {invoices} invoices of {lines} lines", payment)
