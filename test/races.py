#!/usr/bin/env python3
"""Races bookings, and a household's sales, through the built server, many times over."""
import concurrent.futures
import datetime
import http.client
import json
import os
import subprocess
import threading
import time

TRIES = 200
TOKEN = "a-token-for-this-script"


def day(number):
    return str(datetime.date.today() + datetime.timedelta(days=number))


def send(method, path, body=None, token=TOKEN, when_connected=lambda: None):
    connection = http.client.HTTPConnection("127.0.0.1", int(os.environ["PORT"]), timeout=60)
    try:
        connection.connect()
        when_connected()
        headers = {"authorization": f"Bearer {token}", "content-type": "application/json"}
        connection.request(method, path, None if body is None else json.dumps(body), headers)
        reply = connection.getresponse()
        return reply.status, json.loads(reply.read() or "null")
    finally:
        connection.close()


def call(*request):
    status, body = send(*request)
    assert status < 300, (request, status, body)
    return body


def race(requests, wins, code):
    """Sends two requests at once, and returns the winner's place and its reply."""
    barrier = threading.Barrier(2, timeout=60)
    with concurrent.futures.ThreadPoolExecutor(2) as pool:
        replies = list(pool.map(lambda it: send(*it, when_connected=barrier.wait), requests))
    statuses = [status for status, _ in replies]
    assert sorted(statuses) == [wins, 409], replies
    winner = statuses.index(wins)
    assert replies[1 - winner][1]["code"] == code, replies
    return winner, replies[winner][1]


def wait_for_server():
    for _ in range(600):
        try:
            return call("GET", "/chains")
        except OSError:
            time.sleep(0.1)
    raise SystemExit("the server didn't start")


def add_chain(agent_id, agent_token):
    """Returns the paths of Bo, who agrees to seven nights, and of Cy, who has no home to sell."""
    ann = call("POST", "/chains", {
        "resident": "Ann", "home_to_sell": "1 Elm St", "unit": "Cottage", "unit_ready_on": day(0)})
    bo = call("POST", f"/sales/{ann['sale_id']}/buyer", {
        "name": "Bo", "price_cents": 1, "home_to_sell": "9 Oak Rd"})
    cy = call("POST", f"/sales/{bo['sale_id']}/buyer", {
        "name": "Cy", "price_cents": 1, "home_to_sell": None})
    path = f"/households/{bo['household_id']}"
    call("PUT", f"{path}/accounts/{agent_id}")
    call("PATCH", f"{path}/terms", {"max_nights": 7}, agent_token)
    return path, f"/households/{cy['household_id']}"


def check():
    wait_for_server()
    agent_id = call("POST", "/accounts", {"name": "agent", "role": "member"})["id"]
    agent_token = call("POST", f"/accounts/{agent_id}/token")["token"]
    (bo, cy), (eve, _) = add_chain(agent_id, agent_token), add_chain(agent_id, agent_token)
    bookings = [
        ("PUT", f"{bo}/guest-stay", {"check_in": day(10), "check_out": day(14)}),
        ("PUT", f"{eve}/guest-stay", {"check_in": day(11), "check_out": day(15)})]
    sale = ("POST", f"{cy}/sale", {"home_to_sell": "A flat"})
    for _ in range(TRIES):
        winner, _ = race(bookings, 204, "apartment_taken")
        call("DELETE", bookings[winner][1])
        _, added = race([sale, sale], 201, "already_has_sale")
        call("DELETE", f"/sales/{added['sale_id']}")


with open("server.log", "w") as log:
    server = subprocess.Popen(
        [os.environ["PROGRAM"]], env={**os.environ, "ADMIN_TOKEN": TOKEN}, stdout=log, stderr=log)
    try:
        check()
    finally:
        server.terminate()
        server.wait()
