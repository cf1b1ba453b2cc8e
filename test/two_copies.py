#!/usr/bin/env python3
"""Two copies share a database, and every invoice, refusal, correction, void and restore is sent to both
at once."""
import os
import subprocess
from decimal import Decimal

from service import all_pages, at_once, call, open_account, running, send

PARCELS = 100


def add_parcel(number):
    parcel = call("POST", "/shipments", {
        "tracking_number": f"T{number}", "sender_id": ann, "receiver_id": bo,
        "bill_to": {"transport": cy, "duty": cy}, "weight_grams": 900}, copy=number % 2)
    for charge in [{"kind": "transport"}, {"kind": "duty", "duty_paid": 17.43, "customs_entry": "E1"}]:
        call("POST", f"/shipments/{parcel['id']}/charges", charge, copy=number % 2)


def post_to_both(paths, code, body=None, **options):
    """Returns the reply of the one copy that acted on each path. The other has to give `code`."""
    requests = [(path, copy) for path in paths for copy in (0, 1)]
    replies = at_once(lambda sent: send("POST", sent[0], body, copy=sent[1], **options), requests)
    for pair in zip(replies[::2], replies[1::2]):
        assert sorted(status for status, _ in pair) == [201, 409], pair
        assert [reply["code"] for status, reply in pair if status == 409] == [code], pair
    return [reply for status, reply in replies if status == 201]


def balance(token):
    return sum(invoice["balance"] for invoice in all_pages("/invoices", token=token))


with running(copies=2):
    ann, ann_token = open_account("Ann", 10)
    bo, bo_token = open_account("Bo", 20)
    cy, cy_token = open_account("Cy", 30)
    at_once(add_parcel, range(PARCELS))
    assert len(all_pages("/charges/seeking-payer")) == 2 * PARCELS

    for account, token, verdicts in [
        (cy, cy_token, ["upheld"] * 2 * PARCELS),
        (bo, bo_token, ["upheld"] * PARCELS),
        (ann, ann_token, ["last_resort"] * 2 * PARCELS),
    ]:
        [invoice] = post_to_both([f"/accounts/{account}/invoices"], "nothing_to_invoice")
        lines = all_pages(f"/invoices/{invoice['id']}/lines", token=token)
        paths = [f"/lines/{line['id']}/refusal" for line in lines]
        refusals = post_to_both(paths, "already_refused", {"reason": "Not ours"}, token=token)
        assert [refusal["verdict"] for refusal in refusals] == verdicts

    assert balance(cy_token) == balance(bo_token) == 0
    assert balance(ann_token) == PARCELS * Decimal("37.43")
    assert all_pages("/charges/seeking-payer") == []

    charges = [line["charge_id"] for line in lines if line["description"]["kind"] == "duty"]
    post_to_both(
        [f"/charges/{id}/corrections" for id in charges], "unchanged", {"reason": "Refund", "duty_paid": 5})
    post_to_both([f"/accounts/{ann}/invoices"], "nothing_to_invoice")
    assert balance(ann_token) == PARCELS * 25

    post_to_both([f"/charges/{id}/void" for id in charges], "void", {"reason": "Full refund"})
    assert balance(ann_token) == PARCELS * 20

    # The loser's reply mustn't depend on the index that Postgres reads by. Of two alike, it takes the newer.
    subprocess.run(["psql", os.environ["DATABASE_URL"], "--quiet", "--command",
                    "create unique index on line (charge_id) where status in ('pending', 'invoiced')"],
                   check=True)
    post_to_both([f"/charges/{id}/restore" for id in charges], "not_void", {"reason": "No refund"})
    assert balance(ann_token) == PARCELS * 20
    post_to_both([f"/accounts/{ann}/invoices"], "nothing_to_invoice")
    assert balance(ann_token) == PARCELS * 25
