#!/usr/bin/env python3
"""Disables an account with a year of full allowances, all spent on the largest trips.

This takes a few minutes, and a few GB of memory.
"""
import os
import shutil
import subprocess
import sys
import tempfile
import time
from collections import Counter
from concurrent.futures import ThreadPoolExecutor
from pathlib import Path

TOP = Path(__file__).resolve().parent.parent
os.environ["URL"] = f"http://127.0.0.1:{os.environ.setdefault('PORT', '8093')}"
sys.path.append(str(TOP / "test"))

from built_server import Member, Visitor, largest_plan, serving

YEARS_WORTH = 366 * 100


def build(project):
    subprocess.run(["stet", "build"], cwd=project, check=True)
    os.environ["PROGRAM"] = str(project / "tmp/main")


def copy_with_a_years_allowances():
    project = Path("generous").resolve()
    shutil.copytree(TOP, project, ignore=shutil.ignore_patterns(".*", "tmp", "out", "data"))
    allowances = project / "src/allowances.stet"
    allowances.write_text(allowances.read_text().replace("| 100 ", f"| {YEARS_WORTH} "))
    return project


def post_and_ask(driver, passenger):
    plan = largest_plan()
    trip_id = driver.call("driving/post", plan=plan)
    passenger.call("riding/ask", id=trip_id, seen=plan, leg={"from": 0, "to": 11})


def trips_of(member):
    cursor = ""
    while cursor is not None:
        page = member.call("trips/mine", period="upcoming", cursor=cursor)
        yield from page["trips"]
        cursor = page.get("next")


with tempfile.TemporaryDirectory() as folder:
    os.chdir(folder)
    build(copy_with_a_years_allowances())
    with serving(ADMIN_EMAIL="admin@example.com", ADMIN_PASSWORD="a-long-password"):
        ann, bo, admin = Member("ann"), Member("bo"), Visitor()
        with ThreadPoolExecutor(4) as pool:
            list(pool.map(post_and_ask, [ann, bo] * YEARS_WORTH, [bo, ann] * YEARS_WORTH))

    build(TOP)
    with serving():
        admin.call("account/sign_in", email="admin@example.com", password="a-long-password")
        [ann_id] = [it["id"] for it in admin.call("people/list") if it["name"] == "ann"]
        began = time.monotonic()
        admin.call("people/set_disabled", id=ann_id, is_disabled=True)
        print(f"Disabling took {time.monotonic() - began:.1f} s.")

    with serving():
        found = Counter((it["driver"], it["phase"], it["riders"][0]["status"]) for it in trips_of(bo))
    assert found == {
        ("ann", "canceled", "waiting"): YEARS_WORTH,
        ("bo", "upcoming", "withdrawn"): YEARS_WORTH,
    }, found
