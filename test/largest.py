#!/usr/bin/env python3
"""Bills more than a full invoice of the largest charges, and refuses, corrects, voids and restores
some with the longest reason."""
import os
import subprocess
import time
from concurrent.futures import ThreadPoolExecutor

from service import all_pages, at_once, call, health, open_account, running

FULL_INVOICE = 10_000
POSTED = 500
HIGHEST_RATE = 100_000
HIGHEST_TRANSPORT = HIGHEST_RATE * 5001


def add_parcel(number):
    parcel = call("POST", "/shipments", {
        "tracking_number": f"{number:040}", "sender_id": sender,
        "bill_to": {"transport": payer}, "weight_grams": 5_000_000})
    call("POST", f"/shipments/{parcel['id']}/charges", {"kind": "transport"})


def copy_first_parcel(times):
    """Posting this many would take over a minute. The database still checks each line."""
    subprocess.run(["psql", os.environ["DATABASE_URL"], "--quiet", "--command", f"""
        with new_shipment as (
          insert into shipment (
            tracking_number, sender_id, transport_payer_id, duty_payer_id, handling_payer_id,
            weight_grams, shipped_at)
          select 'C' || lpad(number::text, 39, '0'), sender_id, transport_payer_id, duty_payer_id,
            handling_payer_id, weight_grams, shipped_at
          from (select * from shipment order by id limit 1) first, generate_series(1, {times}) number
          returning id),
        new_charge as (
          insert into charge (shipment_id, kind) select id, 'transport' from new_shipment returning id)
        insert into line (charge_id, account_id, role, contract_id, amount, is_rebill, status)
        select new_charge.id, account_id, role, contract_id, amount, is_rebill, status
        from (select * from line order by id limit 1) first, new_charge
        """], check=True)


with running(copies=1):
    sender, _ = open_account("📦" * 200, HIGHEST_RATE)
    payer, token = open_account("✈" * 200, HIGHEST_RATE)
    at_once(add_parcel, range(POSTED))
    copy_first_parcel(FULL_INVOICE + 1 - POSTED)
    assert len(all_pages("/charges/seeking-payer")) == FULL_INVOICE + 1

    with ThreadPoolExecutor(1) as pool:
        issuing = pool.submit(call, "POST", f"/accounts/{payer}/invoices")
        while not issuing.done():
            assert health() == (200, b"ok")
            time.sleep(0.05)
    invoice = issuing.result()
    assert invoice["total"] == FULL_INVOICE * HIGHEST_TRANSPORT
    overflow = call("POST", f"/accounts/{payer}/invoices")
    assert overflow["total"] == HIGHEST_TRANSPORT

    lines = all_pages(f"/invoices/{invoice['id']}/lines", token=token)
    assert len(lines) == FULL_INVOICE
    [newest] = all_pages(f"/invoices/{overflow['id']}/lines", token=token)
    assert newest["id"] > max(line["id"] for line in lines)

    refusal = call("POST", f"/lines/{lines[-1]['id']}/refusal", {"reason": "📦" * 2000}, token=token)
    assert refusal["credit"] == HIGHEST_TRANSPORT
    [trail] = all_pages("/charges/seeking-payer")
    assert trail["refusals"] == [refusal]

    # The trail grows to over a megabyte.
    reason = {"reason": "📦" * 2000}
    corrected, voided = (line["charge_id"] for line in lines[:2])
    for grams in [1, 5_000_000] * 75:
        trail = call("POST", f"/charges/{corrected}/corrections", {**reason, "weight_grams": grams})
    assert trail["lines"][-1]["amount"] == HIGHEST_TRANSPORT
    assert trail["lines"][-1]["replaces"] == lines[0]["id"]
    assert all_pages("/corrections") == trail["corrections"]

    call("POST", f"/charges/{voided}/void", reason)
    assert call("GET", f"/invoices/{invoice['id']}", token=token)["credited"] == 3 * HIGHEST_TRANSPORT

    for _ in range(25):
        call("POST", f"/charges/{corrected}/void", reason)
        trail = call("POST", f"/charges/{corrected}/restore", reason)
    assert len(trail["corrections"]) == 200
    call("POST", f"/charges/{voided}/restore", reason)
    assert call("GET", f"/invoices/{invoice['id']}", token=token)["credited"] == 3 * HIGHEST_TRANSPORT
    assert call("POST", f"/accounts/{payer}/invoices")["total"] == 2 * HIGHEST_TRANSPORT
