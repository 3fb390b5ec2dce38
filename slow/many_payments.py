#!/usr/bin/env python3
"""Puts a million entries into one change, and sends large payments together. It takes minutes.

Run it with PROGRAM, PORT and an empty database's DATABASE_URL set.
"""
import os
import sys
import time
from concurrent.futures import ThreadPoolExecutor

sys.path.insert(0, os.path.join(os.path.dirname(__file__), "..", "test"))
from exchange import running

LINES, PARTS, BILLED = 10_000, 100, 100_000

with running(int(os.environ["PORT"])) as server:
    buyer = server.create("/buyers", name="Acme")["id"]
    publisher = server.create("/publishers", name="Network", fee_bps=1000)["id"]
    line = dict(publisher_id=publisher, campaign="spring", site="a.example", impressions=1, billed_cents=BILLED)

    def add_invoice(number):
        return server.create("/invoices", buyer_id=buyer, number=number, due_on="2027-03-31", lines=[line] * LINES)["id"]

    def pay(invoice, reference, cents):
        server.create("/payments", buyer_id=buyer, invoice_id=invoice, reference=reference,
                      received_on="2027-03-01", cents=cents)

    def unapplied():
        print(f"{time.monotonic() - began:.0f} s", flush=True)
        return server.get("/reports/cash")["unapplied_cents"]

    began = time.monotonic()
    invoice = add_invoice("INV-0")
    dispute = server.create(f"/invoices/{invoice}/disputes", reference="D-1", reason="Late", campaigns=["spring"])
    for part in range(PARTS):
        pay(invoice, f"part {part}", LINES * BILLED // PARTS)
    server.expect(200, "POST", f"/disputes/{dispute['id']}/resolve")
    assert unapplied() == 0
    server.create(f"/invoices/{invoice}/credits", reference="CN-1", reason="Bots", campaign="spring", cents=LINES * BILLED)
    assert unapplied() == LINES * BILLED

    invoices = [add_invoice(f"INV-{i}") for i in range(1, 17)]
    with ThreadPoolExecutor(8) as pool:
        list(pool.map(lambda each: pay(each, f"wire {each}", LINES * BILLED), invoices))
    assert unapplied() == LINES * BILLED
    assert server.create(f"/publishers/{publisher}/statements")["payout_cents"] == 16 * LINES * BILLED * 9 // 10
    assert unapplied() == LINES * BILLED
