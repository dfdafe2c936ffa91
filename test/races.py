#!/usr/bin/env python3
"""Races bookings, and a household's sales, through the built server, many times over."""
import concurrent.futures
import threading

from harness import add_agent, call, connection, day, running_server, send

TRIES = 200


def race(requests, wins, code):
    """Sends two requests at once, and returns the winner's place and its reply."""
    barrier = threading.Barrier(2, timeout=60)

    def send_together(request):
        connection()  # Connecting takes long enough to give the other a head start.
        barrier.wait()
        return send(*request)

    with concurrent.futures.ThreadPoolExecutor(2) as pool:
        replies = list(pool.map(send_together, requests))
    statuses = [status for status, _ in replies]
    assert sorted(statuses) == [wins, 409], replies
    winner = statuses.index(wins)
    assert replies[1 - winner][1]["code"] == code, replies
    return winner, replies[winner][1]


def add_chain(agent):
    """Returns the ids of Bo, who agrees to seven nights, and of Cy, who has no home to sell."""
    ann = call("POST", "/chains", {
        "resident": "Ann", "home_to_sell": "1 Elm St", "unit": "Cottage", "unit_ready_on": day(0)})
    bo = call("POST", f"/sales/{ann['sale_id']}/buyer", {
        "name": "Bo", "price_cents": 1, "home_to_sell": "9 Oak Rd"})
    cy = call("POST", f"/sales/{bo['sale_id']}/buyer", {
        "name": "Cy", "price_cents": 1, "home_to_sell": None})
    agent.speak_for(bo["household_id"])
    agent.set_terms(bo["household_id"], {"max_nights": 7})
    return bo["household_id"], cy["household_id"]


def race_bookings(bo, eve):
    bookings = [
        ("PUT", f"/households/{bo}/guest-stay", {"check_in": day(10), "check_out": day(14)}),
        ("PUT", f"/households/{eve}/guest-stay", {"check_in": day(11), "check_out": day(15)})]
    winner, _ = race(bookings, 204, "apartment_taken")
    call("DELETE", bookings[winner][1])


def race_sales(cy):
    sale = ("POST", f"/households/{cy}/sale", {"home_to_sell": "A flat"})
    _, added = race([sale, sale], 201, "already_has_sale")
    call("DELETE", f"/sales/{added['sale_id']}")


def main():
    agent = add_agent()
    (bo, cy), (eve, _) = add_chain(agent), add_chain(agent)
    for _ in range(TRIES):
        race_bookings(bo, eve)
        race_sales(cy)


with running_server():
    main()
