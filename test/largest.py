#!/usr/bin/env python3
"""Runs the built server on a full page of the longest chains, with the most dates."""
import concurrent.futures
import datetime
import http.client
import json
import os
import subprocess
import time

CHAINS, SALES, DATES = 50, 30, 366
TOKEN = "a-token-for-this-script"
START = datetime.date.today() + datetime.timedelta(days=2)


def day(number):
    return str(START + datetime.timedelta(days=number))


def connect():
    return http.client.HTTPConnection("127.0.0.1", int(os.environ["PORT"]), timeout=60)


def call(method, path, body=None, token=TOKEN, expect=(200, 201, 204), over=None):
    over = over or connection
    headers = {"authorization": f"Bearer {token}", "content-type": "application/json"}
    over.request(method, path, None if body is None else json.dumps(body), headers)
    reply = over.getresponse()
    text = reply.read()
    assert reply.status in expect, (method, path, reply.status, text)
    return json.loads(text) if text else None


def timed(path, token=TOKEN):
    began = time.monotonic()
    reply = call("GET", path, token=token)
    print(f"GET {path}: {time.monotonic() - began:.2f} s")
    return reply


def wait_for_server():
    for _ in range(600):
        try:
            return call("GET", "/chains")
        except OSError:
            connection.close()
            time.sleep(0.1)
    raise SystemExit("the server didn't start")


def add_chain(agent_id, agent_token):
    home = "h" * 200
    added = call("POST", "/chains", {
        "resident": "r" * 200, "home_to_sell": home, "unit": "u" * 200, "unit_ready_on": day(0)})
    households = [added["household_id"]]
    for number in range(1, SALES):
        path = f"/sales/{added['sale_id']}/buyer"
        buyer = {"name": "b" * 200, "price_cents": 10**12, "home_to_sell": home}
        if number == SALES - 1:
            assert call("POST", path, buyer, expect=[409])["code"] == "chain_too_long"
            buyer["home_to_sell"] = None
        added = call("POST", path, buyer)
        households.append(added["household_id"])

    # The far end can only close on even days and the resident on odd ones, so one household in
    # between has to stay in the guest apartment for a night.
    for household in households:
        if household == households[0]:
            days = range(1, 2 * DATES, 2)
        elif household == households[-1]:
            days = range(0, 2 * DATES, 2)
        else:
            days = range(DATES)
        call("PUT", f"/households/{household}/accounts/{agent_id}")
        terms = {"is_ready": True, "available_dates": [day(n) for n in days], "max_nights": 365}
        call("PATCH", f"/households/{household}/terms", terms, agent_token)
    return households


def propose(chain_id, households, agent_token):
    """Proposes the last day that everyone lists, and returns a function that accepts it."""
    terms = {"available_dates": [day(n) for n in range(DATES)]}
    for household in households[0], households[1], households[-2], households[-1]:
        call("PATCH", f"/households/{household}/terms", terms, agent_token)
    proposed = call("POST", f"/chains/{chain_id}/agreement", {"not_before": day(DATES - 1)})
    assert [sale["on"] for sale in proposed["sales"]] == [day(DATES - 1)] * SALES, proposed

    def accept(household):
        own, body = connect(), {"agreement_id": proposed["id"]}
        call("POST", f"/households/{household}/acceptance", body, agent_token, over=own)
        own.close()

    return accept


def check_agreements(chain_ids, chains, agent_token):
    # In the first chain, everyone accepts at once.
    for number, (chain_id, households) in enumerate(zip(chain_ids, chains)):
        accept = propose(chain_id, households, agent_token)
        with concurrent.futures.ThreadPoolExecutor(SALES if number == 0 else 1) as pool:
            list(pool.map(accept, households))

    for chain in timed("/chains")["items"][-len(chains):]:
        assert chain["agreement"]["state"] == "agreed", chain["agreement"]
        assert chain["move_in_on"] == day(DATES - 1) and chain["hold_up"] is None
    assert timed("/guest-apartment/offers")["items"] == []

    path = f"/households/{chains[0][0]}/terms"
    sooner = {"available_dates": [day(n) for n in range(DATES - 1)]}
    assert call("PATCH", path, sooner, agent_token, expect=[409])["code"] == "dates_agreed"
    call("DELETE", f"/chains/{chain_ids[0]}/agreement")
    call("PATCH", path, sooner, agent_token)
    assert timed(f"/chains/{chain_ids[0]}")["move_in_on"] == day(0)


def check_release(chains):
    """Lends a year that's no use to each household that sells first, and releases them all."""
    guests = [household for households in chains for household in households[:-1]]
    booked = call("GET", "/guest-apartment/stays?limit=100")["items"]
    for year, household in enumerate(reversed(guests), start=3):
        stay = {"check_in": day(365 * year), "check_out": day(365 * (year + 1))}
        call("PUT", f"/households/{household}/guest-stay", stay)
        booked = [it for it in booked if it["household_id"] != household]
        booked.append({"household_id": household, "stay": stay})

    def outlooks():
        return [(it["status"], it["sales"], it["agreement"]) for it in timed("/chains")["items"]]

    before, began = outlooks(), time.monotonic()
    assert call("POST", "/guest-apartment/release-unused") == {"items": booked}
    print(f"releasing {len(booked)} stays: {time.monotonic() - began:.2f} s")
    assert outlooks() == before and call("GET", "/guest-apartment/stays")["items"] == []


def check():
    wait_for_server()
    agent_id = call("POST", "/accounts", {"name": "agent", "role": "member"})["id"]
    agent_token = call("POST", f"/accounts/{agent_id}/token")["token"]
    chains = [add_chain(agent_id, agent_token) for _ in range(CHAINS)]
    too_many = {"available_dates": [day(n) for n in range(DATES + 1)]}
    call("PATCH", f"/households/{chains[0][0]}/terms", too_many, agent_token, expect=[400])

    # Each chain holds a night that's no use to it, which cuts the apartment's year into pieces.
    for number, households in enumerate(chains):
        stay = {"check_in": day(6 * number + 1), "check_out": day(6 * number + 2)}
        call("PUT", f"/households/{households[1]}/guest-stay", stay)

    page = timed("/chains")["items"]
    assert [chain["status"] for chain in page] == ["blocked"] * CHAINS
    offers = timed("/guest-apartment/offers")["items"]
    assert len(offers) == CHAINS * (SALES - 2), len(offers)  # everyone but the two ends
    best = offers[0]
    assert best["moves_freed"] == SALES and best["move_in_on"] == day(1), best

    call("PUT", f"/households/{best['household_id']}/guest-stay", best["stay"])
    seen = timed(f"/households/{best['household_id']}", agent_token)["chain"]
    assert seen["status"] == "scheduled" and seen["move_in_on"] == day(1), seen

    # With two households out of step at each end, nobody can help alone, so naming the hold-up has
    # to try everyone.
    call("DELETE", f"/households/{best['household_id']}/guest-stay")
    for households in chains:
        for household, first in (households[1], 1), (households[-2], 0):
            terms = {"available_dates": [day(n) for n in range(first, 2 * DATES, 2)]}
            call("PATCH", f"/households/{household}/terms", terms, agent_token)
    page = timed("/chains")["items"]
    assert [chain["hold_up"]["reason"] for chain in page] == ["cannot_follow"] * CHAINS

    # One chain's far end sold a few days ago, on a day that nobody listed. Once its seller can wait,
    # a late unit strands it again, and so does the resident's bad news. Then every other sale turns
    # out to have closed too.
    households, path = chains[0], f"/chains/{page[0]['id']}"
    closings = [f"/sales/{sale['id']}/closing" for sale in page[0]["sales"]]
    happened = {"on": day(-5), "has_happened": True}
    call("POST", closings[0], happened)
    assert timed(path)["status"] == "stranded"
    terms = {"available_dates": [day(n) for n in range(DATES)], "own_nights": 365}
    call("PATCH", f"/households/{households[-2]}/terms", terms, agent_token)
    assert timed(path)["status"] == "scheduled"
    for unit_ready_on, status in ("9999-12-31", "stranded"), (day(0), "scheduled"):
        call("PATCH", path, {"unit_ready_on": unit_ready_on})
        assert timed(path)["status"] == status
    call("PATCH", f"/households/{households[0]}/terms", {"is_ready": False}, agent_token)
    assert timed(path)["status"] == "stranded"
    for closing in closings[1:]:
        call("POST", closing, happened)
    assert timed(path)["status"] == "complete"

    check_agreements([chain["id"] for chain in page[1:]], chains[1:], agent_token)
    check_release(chains[1:])


connection = connect()
with open("server.log", "w") as log:
    server = subprocess.Popen(
        [os.environ["PROGRAM"]], env={**os.environ, "ADMIN_TOKEN": TOKEN}, stdout=log, stderr=log)
    try:
        check()
    finally:
        connection.close()
        server.terminate()
        server.wait()
