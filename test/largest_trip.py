#!/usr/bin/env python3
"""Runs the largest trip through the built server, with nine people racing for its eight seats.

They do that for the whole way before it leaves, and from its second town once it's on the way
and as late as it can be, a minute at a time. Then it searches a route with the most parts to offer.
"""
import json
import time
from concurrent.futures import ThreadPoolExecutor
from urllib.error import HTTPError

from built_server import Member, largest_plan, serving


def run_late(driver, trip_id):
    for number in range(240):
        plan = driver.call("driving/plan_of", id=trip_id)
        delay = {"stop": 1 + number % 11, "minutes": 1}
        driver.call("driving/report_delay", id=trip_id, seen=plan, delay=delay)
    plan = driver.call("driving/plan_of", id=trip_id)
    assert sum(it["minutes"] for it in plan["delays"]) == 240
    return plan


def race_for_seats(driver, passengers, is_on_the_way):
    plan = largest_plan(leaves_in=5) if is_on_the_way else largest_plan()
    trip_id = driver.call("driving/post", plan=plan)
    if is_on_the_way:
        time.sleep(5)
        plan = run_late(driver, trip_id)
    assert driver.call("trips/get", id=trip_id)["is_on_the_way"] == is_on_the_way

    stretches = 10 if is_on_the_way else 11
    leg = {"from": 11 - stretches, "to": 11}
    for passenger in passengers:
        passenger.call("riding/ask", id=trip_id, seen=plan, leg=leg)

    def accept(rider):
        seen = {
            "trip_id": trip_id,
            "passenger_id": rider["id"],
            "leg": leg,
            "request_id": rider["request_id"],
            "status": "waiting",
        }
        try:
            driver.call("driving/accept", seen=seen)
        except HTTPError as refusal:
            assert json.load(refusal)["message"].startswith("There's no seat left")

    with ThreadPoolExecutor(9) as pool:
        list(pool.map(accept, driver.call("trips/get", id=trip_id)["riders"]))

    riders = driver.call("trips/get", id=trip_id)["riders"]
    prices = [(it["share"], it["at_most"]) for it in riders if it["status"] == "accepted"]
    assert prices == [(stretches * 222_200, stretches * 999_900)] * 8, prices


def search_a_shuttle(driver, passengers):
    plan = largest_plan()
    for stretch in plan["stretches"]:
        stretch["to"] = plan["start"] if stretch["id"] % 2 else "è" * 39 + "x"
    trip_id = driver.call("driving/post", plan=plan)
    leg = {"from": 0, "to": 9}
    for passenger in passengers[:8]:
        request_id = passenger.call("riding/ask", id=trip_id, seen=plan, leg=leg)
        [rider] = [it for it in passenger.call("trips/get", id=trip_id)["riders"] if it["is_me"]]
        request = {"trip_id": trip_id, "passenger_id": rider["id"], "request_id": request_id}
        driver.call("driving/accept", seen={**request, "leg": leg, "status": "waiting"})

    def offered(reader):
        [listing] = reader.call("board/search", wanted={"from": "e", "to": "x"})["listings"]
        return listing["leg"]["from"], listing.get("own_ride")

    assert offered(passengers[8]) == (10, None)
    assert offered(passengers[0]) == (0, {"standing": "seated", "leg": leg})


with serving():
    ann, others = Member("driver"), [Member(f"rider{number}") for number in range(9)]
    race_for_seats(ann, others, is_on_the_way=False)
    race_for_seats(ann, others, is_on_the_way=True)
    search_a_shuttle(ann, others)
