#!/usr/bin/env python3
"""Closes statements of more lines than a request could keep in memory. It takes about twenty minutes.

Run it with PROGRAM, PORT and an empty database's DATABASE_URL set.
"""
import os
import sys
import time

sys.path.insert(0, os.path.join(os.path.dirname(__file__), "..", "test"))
from exchange import note_time, running, timed

INVOICES, LINES = 120, 10_000

with running(int(os.environ["PORT"])) as server:
    buyer = server.create("/buyers", name="Acme")["id"]
    publisher = server.create("/publishers", name="Network", fee_bps=1000)["id"]
    line = dict(publisher_id=publisher, campaign="spring", site="a.example", impressions=1, billed_cents=1000)
    for i in range(INVOICES):
        invoice = server.create("/invoices", buyer_id=buyer, number=f"INV-{i}", due_on="2027-03-31", lines=[line] * LINES)
        server.create("/payments", buyer_id=buyer, invoice_id=invoice["id"], reference=f"wire {i}",
                      received_on="2027-03-01", cents=900 * LINES)

    began = time.monotonic()
    path = f"/publishers/{publisher}"
    assert server.create(f"{path}/statements")["payout_cents"] == 810 * LINES * INVOICES
    print(f"statement: {time.monotonic() - began:.0f} s")
    assert server.get(f"{path}/balance")["payable_cents"] == 0
    assert server.get(f"{path}/statements/1/lines")["items"][0]["share_cents"] == 810
    assert server.get(f"{path}/uncollected")["items"][0]["uncollected_cents"] == 90

    # Each line then takes cash on both sides of a cut-off.
    def pay_each(name, cents):
        for i in range(INVOICES):
            server.create("/payments", buyer_id=buyer, invoice_id=i + 1, reference=f"{name} {i}",
                          received_on="2027-03-01", cents=cents * LINES)

    pay_each("before", 60)
    cutoff = note_time()
    pay_each("after", 40)
    statement = timed("statement with a cut-off", lambda: server.create(f"{path}/statements", through=cutoff))
    assert statement["payout_cents"] == 54 * LINES * INVOICES
    assert server.get(f"{path}/balance")["payable_cents"] == 36 * LINES * INVOICES
