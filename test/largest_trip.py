#!/usr/bin/env python3
"""Runs the largest trip through the built server, with nine people racing for its eight seats."""
import json
from concurrent.futures import ThreadPoolExecutor
from urllib.error import HTTPError

from built_server import Member, largest_plan, serving


def race_for_seats():
    driver = Member("driver")
    plan = largest_plan()
    trip_id, leg = driver.call("driving/post", plan=plan), {"from": 0, "to": 11}
    for number in range(9):
        Member(f"rider{number}").call("riding/ask", id=trip_id, seen=plan, leg=leg)

    def accept(rider):
        seen = {
            "trip_id": trip_id,
            "passenger_id": rider["id"],
            "leg": leg,
            "request_id": rider["request_id"],
            "status": "waiting",
        }
        try:
            driver.call("driving/accept", seen=seen)
        except HTTPError as refusal:
            assert json.load(refusal)["message"].startswith("There's no seat left")

    with ThreadPoolExecutor(9) as pool:
        list(pool.map(accept, driver.call("trips/get", id=trip_id)["riders"]))

    riders = driver.call("trips/get", id=trip_id)["riders"]
    prices = [(it["share"], it["at_most"]) for it in riders if it["status"] == "accepted"]
    assert prices == [(11 * 222_200, 11 * 999_900)] * 8, prices


with serving():
    race_for_seats()
