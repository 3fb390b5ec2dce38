#!/usr/bin/env python3
"""Races payments, credits, disputes and statements through two copies that share a database."""
import os
import random
from concurrent.futures import ThreadPoolExecutor

from exchange import running

PORT = int(os.environ["PORT"])
PUBLISHERS, INVOICES, PARTS = 20, 4, 10
BILLED, CREDIT, FEE_BPS = 10_007, 1_000, 1_500

with running(PORT) as first, running(PORT + 1) as second:
    buyer = first.create("/buyers", name="Acme")["id"]
    publishers = [first.create("/publishers", name=f"P{i}", fee_bps=FEE_BPS)["id"] for i in range(PUBLISHERS)]
    lines = [
        dict(publisher_id=publisher, campaign="spring", site="a.example", impressions=1, billed_cents=BILLED)
        for publisher in publishers
    ]
    invoices = [
        first.create("/invoices", buyer_id=buyer, number=f"INV-{i}", due_on="2027-03-31", lines=lines)["id"]
        for i in range(INVOICES)
    ]

    def pay(server, invoice, part):
        server.create("/payments", buyer_id=buyer, invoice_id=invoice, reference=f"{invoice}-{part}",
                      received_on="2027-03-01", cents=BILLED * PUBLISHERS // PARTS)

    def credit(server, invoice):
        server.create(f"/invoices/{invoice}/credits", reference="CN-1", reason="Bots",
                      campaign="spring", cents=CREDIT * PUBLISHERS)

    def dispute(server, invoice):
        opened = server.create(f"/invoices/{invoice}/disputes", reference="D-1", reason="Late", campaigns=["spring"])
        server.expect(200, "POST", f"/disputes/{opened['id']}/resolve")

    def close(server, publisher):
        status, reply = server.call("POST", f"/publishers/{publisher}/statements")
        assert status == 201 or reply.get("code") == "nothing_to_state", (status, reply)

    work = [(pay, invoice, part) for invoice in invoices for part in range(PARTS)]
    work += [(step, invoice) for invoice in invoices for step in (credit, dispute)]
    work += [(close, publisher) for publisher in publishers * 3]
    random.Random(1).shuffle(work)
    with ThreadPoolExecutor(8) as pool:
        calls = [pool.submit(step, (first, second)[i % 2], *args) for i, (step, *args) in enumerate(work)]
        for call in calls:
            call.result()

    # In whatever order those ran, each line ends up collected in full, less its credit.
    due = BILLED - CREDIT
    share = (due - due * FEE_BPS // 10_000) * INVOICES
    for publisher in publishers:
        close(first, publisher)
        statements = second.get(f"/publishers/{publisher}/statements")["items"]
        assert [each["number"] for each in statements] == list(range(1, len(statements) + 1))
        assert sum(each["payout_cents"] for each in statements) + statements[-1]["carried_forward_cents"] == share

    cash = first.get("/reports/cash")
    assert cash["unapplied_cents"] == CREDIT * PUBLISHERS * INVOICES, cash
    assert cash["received_cents"] == cash["share_cents"] + cash["fee_cents"] + cash["unapplied_cents"], cash
