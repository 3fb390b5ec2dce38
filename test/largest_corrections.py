#!/usr/bin/env python3
"""Takes the largest invoice through each correction, with cash that's released, held and waiting."""
import os

from exchange import running, timed

LINES = 10_000
TOTAL = 10**12

with running(int(os.environ["PORT"])) as server:
    buyer = server.create("/buyers", name="Acme")["id"]
    publisher = server.create("/publishers", name="Network", fee_bps=1750)["id"]
    lines = [
        dict(publisher_id=publisher, campaign="spring" if i < LINES // 2 else "summer", site="a.example",
             impressions=1, billed_cents=TOTAL // LINES + (i if i % 2 else -(i + 1)))
        for i in range(LINES)
    ]
    invoice = server.create("/invoices", buyer_id=buyer, number="INV-1", due_on="2027-03-31", lines=lines)["id"]
    path = f"/invoices/{invoice}"

    def pay(reference, cents):
        return server.create("/payments", buyer_id=buyer, invoice_id=invoice, reference=reference,
                             received_on="2027-03-01", cents=cents)

    def close():
        return server.create(f"/publishers/{publisher}/statements")

    def correct(payment, kind, **body):
        return server.create(f"/payments/{payment['id']}/{kind}", reference=kind, reason="\U0001F4B0" * 2000, **body)

    first = pay("wire 1", TOTAL // 3)
    paid = close()["payout_cents"]
    second = pay("wire 2", TOTAL - TOTAL // 3 + TOTAL // 10)
    server.create(f"{path}/disputes", reference="D-1", reason="Late", campaigns=["summer"])

    reversal = timed("reversal that offers and moves cash", lambda: correct(first, "reversal"))
    assert server.get(path)["collected_cents"] == second["cents"]
    assert server.get(f"{path}/lines")["items"][0]["unpaid_cents"] == 0
    timed("reversal's entries", lambda: server.get(f"/entries?correction_id={reversal['id']}"))
    paid += timed("statement", close)["payout_cents"]

    assert timed("withdrawal", lambda: correct(second, "withdrawals", invoice_id=invoice))["cents"] == second["cents"]
    assert timed("refund", lambda: correct(second, "refunds"))["cents"] == second["cents"]
    assert server.get("/reports/cash")["received_cents"] == 0
    assert timed("owed back", lambda: server.get("/reports/owed-back"))["items"][0]["owed_cents"] == paid
    assert timed("statement that takes it back", close)["carried_forward_cents"] == -paid
