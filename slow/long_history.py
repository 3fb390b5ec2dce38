#!/usr/bin/env python3
"""Takes lines with more entries than a request could keep in memory through every change and read
that looks at them. It takes five minutes.

Nothing limits a line's payments or a publisher's lines, so no route may load all of either.
large_publisher.py has the lines. Run it with PROGRAM, PORT and an empty database's DATABASE_URL set.
"""
import os
import sys

sys.path.insert(0, os.path.join(os.path.dirname(__file__), "..", "test"))
from exchange import note_time, running

LINES, PARTS = 250, 8_000

with running(int(os.environ["PORT"])) as server:
    buyer = server.create("/buyers", name="Acme")["id"]
    publisher = server.create("/publishers", name="Network", fee_bps=0)["id"]
    line = dict(publisher_id=publisher, campaign="spring", site="a.example", impressions=1, billed_cents=PARTS + 1)
    invoice = server.create("/invoices", buyer_id=buyer, number="INV-1", due_on="2027-03-31", lines=[line] * LINES)["id"]
    path = f"/invoices/{invoice}"

    def pay(reference):
        return server.create("/payments", buyer_id=buyer, invoice_id=invoice, reference=reference,
                             received_on="2027-03-01", cents=LINES)["id"]

    def close(status=201, **body):
        return server.expect(status, "POST", f"/publishers/{publisher}/statements", body)

    # Each payment puts one cent on each line.
    dispute = server.create(f"{path}/disputes", reference="D-1", reason="Late", campaigns=["spring"])
    for part in range(PARTS):
        pay(f"part {part}")
    before_all = note_time()
    server.expect(200, "POST", f"/disputes/{dispute['id']}/resolve")
    before_last = note_time()
    last = pay("last part")
    assert close(409, through=before_all)["code"] == "nothing_to_state"
    assert close(through=before_last)["payout_cents"] == LINES * PARTS
    assert close()["payout_cents"] == LINES

    server.create(f"{path}/credits", reference="CN-1", reason="Bots", campaign="spring", cents=2 * LINES)
    freed = server.get("/payments?has_unapplied=true")["items"]
    assert [(each["id"], each["unapplied_cents"]) for each in freed] == [(last - 1, LINES), (last, LINES)]
    assert close()["carried_forward_cents"] == -2 * LINES
    assert server.get(f"/entries?payment_id={last}")["items"][0]["collected_cents"] == 1
    assert server.get("/reports/cash")["unapplied_cents"] == 2 * LINES

    server.create("/payments/1/reversal", reference="V-1", reason="Bounced")
    assert server.get(path)["unpaid_cents"] == 0
    assert server.get("/reports/cash")["unapplied_cents"] == LINES
