#!/usr/bin/env python3
"""Runs the largest trip through the built server, with nine people racing for its eight seats."""
import json
import os
import re
import subprocess
import time
import uuid
from concurrent.futures import ThreadPoolExecutor
from pathlib import Path
from urllib.error import HTTPError, URLError
from urllib.request import HTTPCookieProcessor, ProxyHandler, Request, build_opener

URL = os.environ["URL"]
LOG = Path("server.log")


def eventually(attempt):
    for _ in range(300):
        try:
            return attempt()
        except (URLError, IndexError):
            time.sleep(0.1)
    return attempt()


def mailed_codes():
    return re.findall(r"(?<![\w-])\w{4}-\w{4}-\w{4}(?![\w-])", LOG.read_text())


class Member:
    def __init__(self, name):
        self.browser = build_opener(HTTPCookieProcessor(), ProxyHandler({}))
        eventually(lambda: self.browser.open(f"{URL}/healthz"))
        details = {"name": name, "email": f"{name}@example.com", "password": "a-long-password"}
        earlier = len(mailed_codes())
        self.call("account/join", **details, code=None)
        self.call("account/join", **details, code=eventually(lambda: mailed_codes()[earlier]))

    def call(self, export, **arguments):
        headers = {
            "content-type": "application/json",
            "origin": URL,
            "idempotency-key": uuid.uuid4().hex,
        }
        request = Request(f"{URL}/_calls/{export}", json.dumps(arguments).encode(), headers)
        return json.load(self.browser.open(request, timeout=30))


def race_for_seats():
    driver = Member("driver")
    plan = {
        "start": "é" * 40,
        "stretches": [{"id": i, "to": f"{i:é>40}", "fuel": 9999, "tolls": 9999} for i in range(11)],
        "departs": time.strftime("%FT%TZ", time.gmtime(time.time() + 86400)),
        "seats": 8,
        "currency": "eur",
        "note": "é" * 500,
    }
    trip_id, leg = driver.call("driving/post", plan=plan), {"from": 0, "to": 11}
    for number in range(9):
        Member(f"rider{number}").call("riding/ask", id=trip_id, seen=plan, leg=leg)

    def accept(rider):
        seen = {
            "trip_id": trip_id,
            "passenger_id": rider["id"],
            "leg": leg,
            "request_id": rider["request_id"],
            "status": "waiting",
        }
        try:
            driver.call("driving/accept", seen=seen)
        except HTTPError as refusal:
            assert json.load(refusal)["message"].startswith("There's no seat left")

    with ThreadPoolExecutor(9) as pool:
        list(pool.map(accept, driver.call("trips/get", id=trip_id)["riders"]))

    riders = driver.call("trips/get", id=trip_id)["riders"]
    prices = [(it["share"], it["at_most"]) for it in riders if it["status"] == "accepted"]
    assert prices == [(11 * 222_200, 11 * 999_900)] * 8, prices


with LOG.open("w") as log:
    settings = {**os.environ, "SMTP": "log"}
    server = subprocess.Popen(os.environ["PROGRAM"], env=settings, stdout=log, stderr=log)
try:
    race_for_seats()
finally:
    server.terminate()
    server.wait()
