"""Starts the built program and calls it, for the scripts that import this."""
import contextlib
import http.client
import json
import os
import subprocess
import time
from concurrent.futures import ThreadPoolExecutor
from decimal import Decimal

STAFF = "the-admin-token-for-scripts"
FIRST_PORT = int(os.environ["PORT"])
RATES = ["transport_base", "transport_per_kg", "dangerous_goods", "dry_ice", "oversize",
         "saturday_delivery"]


def connect(copy=0):
    return http.client.HTTPConnection("127.0.0.1", FIRST_PORT + copy, timeout=60)


def health():
    with contextlib.closing(connect()) as connection:
        connection.request("GET", "/healthz")
        reply = connection.getresponse()
        return reply.status, reply.read()


def send(method, path, body=None, token=STAFF, copy=0):
    with contextlib.closing(connect(copy)) as connection:
        headers = {"authorization": f"Bearer {token}", "content-type": "application/json"}
        connection.request(method, path, None if body is None else json.dumps(body), headers)
        reply = connection.getresponse()
        return reply.status, json.loads(reply.read() or "null", parse_float=Decimal)


def call(method, path, body=None, **options):
    status, reply = send(method, path, body, **options)
    assert status < 300, (method, path, status, reply)
    return reply


def all_pages(path, **options):
    page = call("GET", path, **options)
    items = page["items"]
    while page.get("next"):
        page = call("GET", f"{path}?after={page['next']}", **options)
        items += page["items"]
    return items


def at_once(work, items):
    with ThreadPoolExecutor(8) as pool:
        return list(pool.map(work, items))


def open_account(name, rate):
    """Returns the account's id and a holder's token."""
    account = call("POST", "/accounts", {"name": name, "rates": dict.fromkeys(RATES, rate)})
    holder = call("POST", f"/accounts/{account['id']}/holders", {"name": name})
    return account["id"], holder["token"]


def wait_until_up(copy):
    for _ in range(600):
        with contextlib.suppress(ConnectionError):
            return call("GET", "/accounts", copy=copy)
        time.sleep(0.1)
    raise TimeoutError("the service didn't start")


@contextlib.contextmanager
def running(copies):
    servers = [
        subprocess.Popen(
            [os.environ["PROGRAM"]],
            env={**os.environ, "ADMIN_TOKEN": STAFF, "PORT": str(FIRST_PORT + copy)})
        for copy in range(copies)]
    try:
        for copy in range(copies):
            wait_until_up(copy)
        yield
    finally:
        for server in servers:
            server.terminate()
        for server in servers:
            server.wait()
