#!/usr/bin/env python3
"""Takes the largest invoice, with the longest names, through every route that reads its lines."""
import os

from exchange import running, timed

LINES = 10_000
TOTAL = 10**12
CAMPAIGN = "\U0001F4B0" * 200

with running(int(os.environ["PORT"])) as server:
    buyer = server.create("/buyers", name="Acme")["id"]
    publisher = server.create("/publishers", name="Network", fee_bps=1750)["id"]
    amounts = [TOTAL // LINES + (i if i % 2 else -(i + 1)) for i in range(LINES)]
    lines = [
        dict(publisher_id=publisher, campaign=CAMPAIGN, site=CAMPAIGN, impressions=2**63 - 1, billed_cents=cents)
        for cents in amounts
    ]
    heading = dict(buyer_id=buyer, number="INV-1", due_on="2027-03-31")
    too_many = [dict(lines[0], campaign="a", site="a", billed_cents=1)] * (LINES + 1)
    server.expect(400, "POST", "/invoices", dict(heading, lines=too_many))
    invoice = timed("invoice", lambda: server.create("/invoices", **heading, lines=lines))
    assert invoice["billed_cents"] == TOTAL
    path = f"/invoices/{invoice['id']}"

    def pay(reference, cents):
        payment = dict(buyer_id=buyer, invoice_id=invoice["id"], received_on="2027-03-01")
        return server.create("/payments", **payment, reference=reference, cents=cents)

    def close():
        return server.create(f"/publishers/{publisher}/statements")

    timed("part payment", lambda: pay("wire 1", TOTAL // 3))
    dispute = timed("dispute", lambda: server.create(
        f"{path}/disputes", reference="D-1", reason="Wrong region", campaigns=[CAMPAIGN]))
    assert pay("wire 2", TOTAL - TOTAL // 3)["unapplied_cents"] == TOTAL - TOTAL // 3
    timed("unpaid invoices", lambda: server.get("/reports/unpaid-invoices"))
    timed("uncollected", lambda: server.get(f"/publishers/{publisher}/uncollected"))
    timed("resolve", lambda: server.expect(200, "POST", f"/disputes/{dispute['id']}/resolve"))

    share = sum(cents - cents * 1750 // 10_000 for cents in amounts)
    assert timed("statement", close)["payout_cents"] == share
    timed("statement's lines", lambda: server.get(f"/publishers/{publisher}/statements/1/lines"))

    halves = [dict(line_id=line, cents=cents // 2) for line, cents in zip(dispute["line_ids"], amounts)]
    first = timed("credit by line", lambda: server.create(
        f"{path}/credits", reference="CN-1", reason="Bots", lines=halves))
    timed("credit by campaign", lambda: server.create(
        f"{path}/credits", reference="CN-2", reason="Bots", campaign=CAMPAIGN, cents=TOTAL - first["cents"]))
    assert timed("statement", close)["carried_forward_cents"] == -share

    timed("entries", lambda: server.get("/entries?payment_id=1"))
    assert timed("balance", lambda: server.get(f"/publishers/{publisher}/balance"))["payable_cents"] == -share
    assert timed("cash", lambda: server.get("/reports/cash"))["unapplied_cents"] == TOTAL

    # All of a second invoice's cash moves to its first half, and then back to its second.
    halves = [dict(line, campaign="spring" if i < LINES // 2 else "summer") for i, line in enumerate(lines)]
    invoice = server.create("/invoices", **dict(heading, number="INV-2"), lines=halves)
    path = f"/invoices/{invoice['id']}"
    pay("wire 3", TOTAL // 2)

    def hold(campaign):
        return server.create(f"{path}/disputes", reference=campaign, reason="Late", campaigns=[campaign])

    def held_cents():
        return server.get(f"/publishers/{publisher}/balance")["held_cents"]

    summer = timed("dispute that moves cash", lambda: hold("summer"))
    assert held_cents() == 0
    timed("dispute with nothing to move", lambda: hold("spring"))
    assert held_cents() == sum(cents - cents * 1750 // 10_000 for cents in amounts[: LINES // 2])
    timed("resolve that moves cash", lambda: server.expect(200, "POST", f"/disputes/{summer['id']}/resolve"))
    assert held_cents() == 0
    timed("dispute's entries", lambda: server.get(f"/entries?dispute_id={summer['id']}"))
    assert server.get(path)["collected_cents"] == TOTAL // 2
