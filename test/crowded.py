#!/usr/bin/env python3
"""A refusal arrives behind a crowd of requests that are all waiting for the database. It's dated as it
arrives, or turned away if there's no room, but never dated after the wait."""
import contextlib
import json
import os
import resource
import subprocess
import time
from datetime import datetime

from service import call, connect, open_account, running

CROWD = 900


@contextlib.contextmanager
def tokens_locked():
    with subprocess.Popen(["psql", os.environ["DATABASE_URL"], "--quiet"],
                          stdin=subprocess.PIPE, stdout=subprocess.PIPE, text=True) as psql:
        print("begin; lock table app_user; \\echo locked", file=psql.stdin, flush=True)
        assert psql.stdout.readline() == "locked\n"
        yield


def begin(connection, method, path, token, size=0):
    """Sends just the headers."""
    connection.request(method, path, headers={"authorization": f"Bearer {token}", "content-length": size})
    return connection


def refuse_behind_crowd(number):
    """Returns the refusal's status."""
    sender, _ = open_account("Acme", 20)
    payer, token = open_account("Cobalt", 12)
    parcel = call("POST", "/shipments", {
        "tracking_number": number, "sender_id": sender, "bill_to": {"transport": payer}, "weight_grams": 1})
    [line] = call("POST", f"/shipments/{parcel['id']}/charges", {"kind": "transport"})["lines"]
    call("POST", f"/accounts/{payer}/invoices")

    # It mustn't take the date of an earlier request on its connection.
    refusal = connect()
    begin(refusal, "GET", "/invoices", token).getresponse().read()

    body = b'{"reason":"Not ours"}'
    with tokens_locked():
        crowd = [begin(connect(), "GET", "/invoices", token) for _ in range(CROWD)]
        time.sleep(1)
        sent_at = time.time()
        begin(refusal, "POST", f"/lines/{line['id']}/refusal", token, len(body))
        time.sleep(0.05)
        refusal.send(body)
        time.sleep(3)
        released_at = time.time()

    reply = refusal.getresponse()
    if reply.status == 201:
        refused_at = datetime.strptime(json.load(reply)["refused_at"], "%Y-%m-%dT%H:%M:%S.%f%z")
        assert sent_at <= refused_at.timestamp() < released_at, refused_at
    for connection in [refusal, *crowd]:
        connection.close()
    return reply.status


# The service has room for about a third as many requests as it may open files.
_, most_files = resource.getrlimit(resource.RLIMIT_NOFILE)
for files, status in [(most_files, 201), (1500, 503)]:
    resource.setrlimit(resource.RLIMIT_NOFILE, (files, files))
    with running(copies=1):
        assert refuse_behind_crowd(f"T{files}") == status
