#!/usr/bin/env python3
"""Has a dispute move more entries than a request could keep in memory, and then the cash of
thousands of payments on the largest invoice. It takes six minutes.

Run it with PROGRAM, PORT and an empty database's DATABASE_URL set.
"""
import os
import sys
import time

sys.path.insert(0, os.path.join(os.path.dirname(__file__), "..", "test"))
from exchange import running

with running(int(os.environ["PORT"])) as server:
    buyer = server.create("/buyers", name="Acme")["id"]
    publisher = server.create("/publishers", name="Network", fee_bps=0)["id"]
    line = dict(publisher_id=publisher, site="a.example", impressions=1)

    def move(number, spring_lines, summer_lines, parts):
        """Each payment puts one cent on each summer line, and then all of those move to spring."""
        total = summer_lines * parts
        lines = [dict(line, campaign="spring", billed_cents=total)] * spring_lines
        lines += [dict(line, campaign="summer", billed_cents=parts)] * summer_lines
        invoice = server.create("/invoices", buyer_id=buyer, number=number, due_on="2027-03-31", lines=lines)["id"]

        def hold(reference, campaign):
            return server.create(f"/invoices/{invoice}/disputes", reference=reference, reason="Late", campaigns=[campaign])

        def resolve(dispute):
            server.expect(200, "POST", f"/disputes/{dispute['id']}/resolve")

        def held_cents():
            return server.get(f"/publishers/{publisher}/balance")["held_cents"]

        spring, summer = hold("D-1", "spring"), hold("D-2", "summer")
        for part in range(parts):
            server.create("/payments", buyer_id=buyer, invoice_id=invoice, reference=f"{number} {part}",
                          received_on="2027-03-01", cents=summer_lines)
        resolve(summer)

        began = time.monotonic()
        hold("D-3", "summer")
        print(f"{number}, with nothing to move: {time.monotonic() - began:.2f} s", flush=True)
        assert held_cents() == total

        began = time.monotonic()
        resolve(spring)
        print(f"{number}, moving it all: {time.monotonic() - began:.0f} s", flush=True)
        assert held_cents() == 0
        assert server.get("/reports/cash")["unapplied_cents"] == 0
        assert server.create(f"/publishers/{publisher}/statements")["payout_cents"] == total

    move("INV-1", spring_lines=1, summer_lines=250, parts=6_000)
    move("INV-2", spring_lines=9_999, summer_lines=1, parts=4_000)
