#!/usr/bin/env python3
"""Closes statements of the largest invoice through cut-offs, with cash that comes and goes after them."""
import os

from exchange import note_time, running, timed

LINES = 10_000
TOTAL = 10**12

with running(int(os.environ["PORT"])) as server:
    buyer = server.create("/buyers", name="Acme")["id"]
    publisher = server.create("/publishers", name="Network", fee_bps=1750)["id"]
    amounts = [TOTAL // LINES + (i if i % 2 else -(i + 1)) for i in range(LINES)]
    lines = [
        dict(publisher_id=publisher, campaign="spring", site="a.example", impressions=1, billed_cents=cents)
        for cents in amounts
    ]
    invoice = server.create("/invoices", buyer_id=buyer, number="INV-1", due_on="2027-03-31", lines=lines)["id"]
    path = f"/publishers/{publisher}/statements"

    def pay(reference, cents):
        return server.create("/payments", buyer_id=buyer, invoice_id=invoice, reference=reference,
                             received_on="2027-03-01", cents=cents)["id"]

    def close(name, through):
        return timed(name, lambda: server.create(path, through=through))["collected_cents"]

    first = pay("wire 1", TOTAL // 2)
    january = note_time()
    pay("wire 2", TOTAL // 4)
    assert close("statement that leaves cash for later", january) == TOTAL // 2

    february = note_time()
    server.create(f"/payments/{first}/reversal", reference="V-1", reason="Bounced")
    march = note_time()
    pay("wire 3", TOTAL - TOTAL // 4)
    assert server.expect(409, "POST", path, dict(through=february))["code"] == "nothing_to_state"
    assert close("statement that takes cash back", march) == -TOTAL // 4

    # The very moment of an entry includes it, and none that came after.
    entry = server.get("/entries?payment_id=3")["items"][0]
    assert entry["collected_cents"] <= close("statement of part of a payment", entry["posted_at"]) < TOTAL // 2

    timed("statement with no cut-off", lambda: server.expect(201, "POST", path))
    statements = server.get(path)["items"]
    assert sum(each["collected_cents"] for each in statements) == TOTAL
    assert sum(each["payout_cents"] for each in statements) == sum(cents - cents * 1750 // 10_000 for cents in amounts)
