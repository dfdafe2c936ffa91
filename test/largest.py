#!/usr/bin/env python3
"""Runs the built server on a full page of the longest chains, with the most dates."""
import datetime
import http.client
import json
import os
import subprocess
import time

CHAINS, SALES, DATES = 50, 30, 366
TOKEN = "a-token-for-this-script"
START = datetime.date.today() + datetime.timedelta(days=2)


def day(number):
    return str(START + datetime.timedelta(days=number))


def call(method, path, body=None, token=TOKEN, expect=(200, 201, 204)):
    headers = {"authorization": f"Bearer {token}", "content-type": "application/json"}
    connection.request(method, path, None if body is None else json.dumps(body), headers)
    reply = connection.getresponse()
    text = reply.read()
    assert reply.status in expect, (method, path, reply.status, text)
    return json.loads(text) if text else None


def timed(path, token=TOKEN):
    began = time.monotonic()
    reply = call("GET", path, token=token)
    print(f"GET {path}: {time.monotonic() - began:.2f} s")
    return reply


def wait_for_server():
    for _ in range(600):
        try:
            return call("GET", "/chains")
        except OSError:
            connection.close()
            time.sleep(0.1)
    raise SystemExit("the server didn't start")


def add_chain(agent_id, agent_token):
    home = "h" * 200
    added = call("POST", "/chains", {
        "resident": "r" * 200, "home_to_sell": home, "unit": "u" * 200, "unit_ready_on": day(0)})
    households = [added["household_id"]]
    for number in range(1, SALES):
        path = f"/sales/{added['sale_id']}/buyer"
        buyer = {"name": "b" * 200, "price_cents": 10**12, "home_to_sell": home}
        if number == SALES - 1:
            assert call("POST", path, buyer, expect=[409])["code"] == "chain_too_long"
            buyer["home_to_sell"] = None
        added = call("POST", path, buyer)
        households.append(added["household_id"])

    # The far end can only close on even days and the resident on odd ones, so one household in
    # between has to stay in the guest apartment for a night.
    for household in households:
        if household == households[0]:
            days = range(1, 2 * DATES, 2)
        elif household == households[-1]:
            days = range(0, 2 * DATES, 2)
        else:
            days = range(DATES)
        call("PUT", f"/households/{household}/accounts/{agent_id}")
        terms = {"is_ready": True, "available_dates": [day(n) for n in days], "max_nights": 365}
        call("PATCH", f"/households/{household}/terms", terms, agent_token)
    return households


def check():
    wait_for_server()
    agent_id = call("POST", "/accounts", {"name": "agent", "role": "member"})["id"]
    agent_token = call("POST", f"/accounts/{agent_id}/token")["token"]
    chains = [add_chain(agent_id, agent_token) for _ in range(CHAINS)]
    too_many = {"available_dates": [day(n) for n in range(DATES + 1)]}
    call("PATCH", f"/households/{chains[0][0]}/terms", too_many, agent_token, expect=[400])

    # Each chain holds a night that's no use to it, which cuts the apartment's year into pieces.
    for number, households in enumerate(chains):
        stay = {"check_in": day(6 * number + 1), "check_out": day(6 * number + 2)}
        call("PUT", f"/households/{households[1]}/guest-stay", stay)

    page = timed("/chains")["items"]
    assert [chain["status"] for chain in page] == ["blocked"] * CHAINS
    offers = timed("/guest-apartment/offers")["items"]
    assert len(offers) == CHAINS * (SALES - 2), len(offers)  # everyone but the two ends
    best = offers[0]
    assert best["moves_freed"] == SALES and best["move_in_on"] == day(1), best

    call("PUT", f"/households/{best['household_id']}/guest-stay", best["stay"])
    seen = timed(f"/households/{best['household_id']}", agent_token)["chain"]
    assert seen["status"] == "scheduled" and seen["move_in_on"] == day(1), seen

    # With two households out of step at each end, nobody can help alone, so naming the hold-up has
    # to try everyone.
    call("DELETE", f"/households/{best['household_id']}/guest-stay")
    for households in chains:
        for household, first in (households[1], 1), (households[-2], 0):
            terms = {"available_dates": [day(n) for n in range(first, 2 * DATES, 2)]}
            call("PATCH", f"/households/{household}/terms", terms, agent_token)
    page = timed("/chains")["items"]
    assert [chain["hold_up"]["reason"] for chain in page] == ["cannot_follow"] * CHAINS

    # One chain's far end sold a few days ago, on a day that nobody listed. Once its seller can wait,
    # the resident's bad news strands it again. Then every other sale turns out to have closed too.
    households, path = chains[0], f"/chains/{page[0]['id']}"
    closings = [f"/sales/{sale['id']}/closing" for sale in page[0]["sales"]]
    happened = {"on": day(-5), "has_happened": True}
    call("POST", closings[0], happened)
    assert timed(path)["status"] == "stranded"
    terms = {"available_dates": [day(n) for n in range(DATES)], "own_nights": 365}
    call("PATCH", f"/households/{households[-2]}/terms", terms, agent_token)
    assert timed(path)["status"] == "scheduled"
    call("PATCH", f"/households/{households[0]}/terms", {"is_ready": False}, agent_token)
    assert timed(path)["status"] == "stranded"
    for closing in closings[1:]:
        call("POST", closing, happened)
    assert timed(path)["status"] == "complete"


connection = http.client.HTTPConnection("127.0.0.1", int(os.environ["PORT"]), timeout=60)
with open("server.log", "w") as log:
    server = subprocess.Popen(
        [os.environ["PROGRAM"]], env={**os.environ, "ADMIN_TOKEN": TOKEN}, stdout=log, stderr=log)
    try:
        check()
    finally:
        connection.close()
        server.terminate()
        server.wait()
