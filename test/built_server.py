"""Starts the built server, and calls it as its members. The scripts import this."""
import json
import os
import re
import subprocess
import time
import uuid
from contextlib import contextmanager
from pathlib import Path
from urllib.error import URLError
from urllib.request import HTTPCookieProcessor, ProxyHandler, Request, build_opener

URL = os.environ["URL"]
LOG = Path("server.log")


def eventually(attempt):
    for _ in range(300):
        try:
            return attempt()
        except (URLError, IndexError):
            time.sleep(0.1)
    return attempt()


def mailed_codes():
    return re.findall(r"(?<![\w-])\w{4}-\w{4}-\w{4}(?![\w-])", LOG.read_text())


class Visitor:
    def __init__(self):
        self.browser = build_opener(HTTPCookieProcessor(), ProxyHandler({}))

    def call(self, export, **arguments):
        headers = {
            "content-type": "application/json",
            "origin": URL,
            "idempotency-key": uuid.uuid4().hex,
        }
        request = Request(f"{URL}/_calls/{export}", json.dumps(arguments).encode(), headers)
        return json.load(self.browser.open(request, timeout=300))


class Member(Visitor):
    def __init__(self, name):
        super().__init__()
        details = {"name": name, "email": f"{name}@example.com", "password": "a-long-password"}
        earlier = len(mailed_codes())
        self.call("account/join", **details, code=None)
        self.call("account/join", **details, code=eventually(lambda: mailed_codes()[earlier]))


@contextmanager
def serving(**more_settings):
    with LOG.open("w") as log:
        settings = {**os.environ, "SMTP": "log", **more_settings}
        server = subprocess.Popen(os.environ["PROGRAM"], env=settings, stdout=log, stderr=log)
    try:
        eventually(lambda: build_opener(ProxyHandler({})).open(f"{URL}/healthz"))
        yield
    finally:
        server.terminate()
        server.wait()


def largest_plan(leaves_in=86400):
    return {
        "start": "é" * 40,
        "stretches": [
            {"id": i, "to": f"{i:é>40}", "fuel": 9999, "tolls": 9999, "minutes": 1440}
            for i in range(11)
        ],
        "departs": time.strftime("%FT%TZ", time.gmtime(time.time() + leaves_in)),
        "seats": 8,
        "currency": "eur",
        "note": "é" * 500,
    }
