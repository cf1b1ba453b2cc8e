#!/usr/bin/env python3
"""Bills more than a full invoice of the largest charges, and refuses one with the longest reason."""
from service import all_pages, at_once, call, open_account, running

FULL_INVOICE = 10_000
HIGHEST_RATE = 100_000
HIGHEST_TRANSPORT = HIGHEST_RATE * 5001


def add_parcel(number):
    parcel = call("POST", "/shipments", {
        "tracking_number": f"{number:040}", "sender_id": sender,
        "bill_to": {"transport": payer}, "weight_grams": 5_000_000})
    call("POST", f"/shipments/{parcel['id']}/charges", {"kind": "transport"})


with running(copies=1):
    sender, _ = open_account("📦" * 200, HIGHEST_RATE)
    payer, token = open_account("✈" * 200, HIGHEST_RATE)
    at_once(add_parcel, range(FULL_INVOICE + 1))
    assert len(all_pages("/charges/seeking-payer")) == FULL_INVOICE + 1

    invoice = call("POST", f"/accounts/{payer}/invoices")
    assert invoice["total"] == FULL_INVOICE * HIGHEST_TRANSPORT
    overflow = call("POST", f"/accounts/{payer}/invoices")
    assert overflow["total"] == HIGHEST_TRANSPORT

    lines = all_pages(f"/invoices/{invoice['id']}/lines", token=token)
    assert len(lines) == FULL_INVOICE
    [newest] = all_pages(f"/invoices/{overflow['id']}/lines", token=token)
    assert newest["id"] > max(line["id"] for line in lines)

    refusal = call("POST", f"/lines/{lines[-1]['id']}/refusal", {"reason": "📦" * 2000}, token=token)
    assert refusal["credit"] == HIGHEST_TRANSPORT
    [trail] = all_pages("/charges/seeking-payer")
    assert trail["refusals"] == [refusal]
