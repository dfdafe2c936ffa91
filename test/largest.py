#!/usr/bin/env python3
"""Runs the built server on a full page of the longest chains, with the most dates.

The chains are slow to record, so each scenario goes on from where the one before it left them.
"""
import concurrent.futures
import dataclasses
import time

from harness import ADMIN_TOKEN, add_agent, call, day, running_server

CHAINS, SALES, DATES = 50, 30, 366


@dataclasses.dataclass
class Chain:
    id: int
    households: list  # The resident is first, and the last has no home to sell.


def days(numbers):
    return [day(number) for number in numbers]


def timed(path, token=ADMIN_TOKEN):
    began = time.monotonic()
    reply = call("GET", path, token=token)
    print(f"GET {path}: {time.monotonic() - began:.2f} s")
    return reply


def add_chain(agent):
    home = "h" * 200
    added = call("POST", "/chains", {
        "resident": "r" * 200, "home_to_sell": home, "unit": "u" * 200, "unit_ready_on": day(0)})
    chain = Chain(added["id"], [added["household_id"]])
    for number in range(1, SALES):
        path = f"/sales/{added['sale_id']}/buyer"
        buyer = {"name": "b" * 200, "price_cents": 10**12, "home_to_sell": home}
        if number == SALES - 1:
            assert call("POST", path, buyer, expect=[409])["code"] == "chain_too_long"
            buyer["home_to_sell"] = None
        added = call("POST", path, buyer)
        chain.households.append(added["household_id"])

    # The far end can only close on even days and the resident on odd ones, so one household in
    # between has to stay in the guest apartment for a night.
    for household in chain.households:
        if household == chain.households[0]:
            numbers = range(1, 2 * DATES, 2)
        elif household == chain.households[-1]:
            numbers = range(0, 2 * DATES, 2)
        else:
            numbers = range(DATES)
        agent.speak_for(household)
        terms = {"is_ready": True, "available_dates": days(numbers), "max_nights": 365}
        agent.set_terms(household, terms)
    return chain


def check_too_many_dates(chain, agent):
    agent.set_terms(chain.households[0], {"available_dates": days(range(DATES + 1))}, expect=[400])


def check_offers(chains, agent):
    """Books the best of the offers for a crowded apartment, and then releases it."""
    # Each chain holds a night that's no use to it, which cuts the apartment's year into pieces.
    for number, chain in enumerate(chains):
        stay = {"check_in": day(6 * number + 1), "check_out": day(6 * number + 2)}
        call("PUT", f"/households/{chain.households[1]}/guest-stay", stay)

    assert [it["status"] for it in timed("/chains")["items"]] == ["blocked"] * CHAINS
    offers = timed("/guest-apartment/offers")["items"]
    assert len(offers) == CHAINS * (SALES - 2), len(offers)  # everyone but the two ends
    best = offers[0]
    assert best["moves_freed"] == SALES and best["move_in_on"] == day(1), best

    guest = f"/households/{best['household_id']}"
    call("PUT", f"{guest}/guest-stay", best["stay"])
    seen = timed(guest, agent.token)["chain"]
    assert seen["status"] == "scheduled" and seen["move_in_on"] == day(1), seen
    call("DELETE", f"{guest}/guest-stay")


def check_hold_ups(chains, agent):
    """Puts two households out of step at each end, so that naming the hold-up tries everyone."""
    for chain in chains:
        for household, first in (chain.households[1], 1), (chain.households[-2], 0):
            agent.set_terms(household, {"available_dates": days(range(first, 2 * DATES, 2))})
    page = timed("/chains")["items"]
    assert [it["hold_up"]["reason"] for it in page] == ["cannot_follow"] * CHAINS


def check_stranding(chain, agent):
    """Strands a household in three ways, and then completes its chain."""
    path = f"/chains/{chain.id}"
    closings = [f"/sales/{sale['id']}/closing" for sale in call("GET", path)["sales"]]

    # The far end sold a few days ago, on a day that nobody listed.
    happened = {"on": day(-5), "has_happened": True}
    call("POST", closings[0], happened)
    assert timed(path)["status"] == "stranded"
    terms = {"available_dates": days(range(DATES)), "own_nights": 365}
    agent.set_terms(chain.households[-2], terms)
    assert timed(path)["status"] == "scheduled"

    for unit_ready_on, status in ("9999-12-31", "stranded"), (day(0), "scheduled"):
        call("PATCH", path, {"unit_ready_on": unit_ready_on})
        assert timed(path)["status"] == status

    agent.set_terms(chain.households[0], {"is_ready": False})
    assert timed(path)["status"] == "stranded"
    for closing in closings[1:]:
        call("POST", closing, happened)
    assert timed(path)["status"] == "complete"


def agree(chain, agent, at_once):
    """Proposes the last day that everyone lists, and has them accept it, `at_once` at a time."""
    for household in chain.households[:2] + chain.households[-2:]:
        agent.set_terms(household, {"available_dates": days(range(DATES))})
    proposed = call("POST", f"/chains/{chain.id}/agreement", {"not_before": day(DATES - 1)})
    assert [sale["on"] for sale in proposed["sales"]] == [day(DATES - 1)] * SALES, proposed

    def accept(household):
        body = {"agreement_id": proposed["id"]}
        call("POST", f"/households/{household}/acceptance", body, agent.token)

    with concurrent.futures.ThreadPoolExecutor(at_once) as pool:
        list(pool.map(accept, chain.households))


def check_agreements(chains, agent):
    for number, chain in enumerate(chains):
        agree(chain, agent, at_once=SALES if number == 0 else 1)

    for shown in timed("/chains")["items"][-len(chains):]:
        assert shown["agreement"]["state"] == "agreed", shown["agreement"]
        assert shown["move_in_on"] == day(DATES - 1) and shown["hold_up"] is None
    assert timed("/guest-apartment/offers")["items"] == []


def check_held_dates(chain, agent):
    """The resident can't drop the agreed day until staff call the agreement off."""
    sooner = {"available_dates": days(range(DATES - 1))}
    assert agent.set_terms(chain.households[0], sooner, expect=[409])["code"] == "dates_agreed"
    call("DELETE", f"/chains/{chain.id}/agreement")
    agent.set_terms(chain.households[0], sooner)
    assert timed(f"/chains/{chain.id}")["move_in_on"] == day(0)


def check_release(chains):
    """Lends a year that's no use to each household that sells first, and releases them all."""
    guests = [household for chain in chains for household in chain.households[:-1]]
    booked = call("GET", "/guest-apartment/stays?limit=100")["items"]
    for year, household in enumerate(reversed(guests), start=3):
        stay = {"check_in": day(365 * year), "check_out": day(365 * (year + 1))}
        call("PUT", f"/households/{household}/guest-stay", stay)
        booked = [it for it in booked if it["household_id"] != household]
        booked.append({"household_id": household, "stay": stay})

    def outlooks():
        return [(it["status"], it["sales"], it["agreement"]) for it in timed("/chains")["items"]]

    before, began = outlooks(), time.monotonic()
    assert call("POST", "/guest-apartment/release-unused") == {"items": booked}
    print(f"releasing {len(booked)} stays: {time.monotonic() - began:.2f} s")
    assert outlooks() == before and call("GET", "/guest-apartment/stays")["items"] == []


def main():
    agent = add_agent()
    chains = [add_chain(agent) for _ in range(CHAINS)]
    check_too_many_dates(chains[0], agent)
    check_offers(chains, agent)
    check_hold_ups(chains, agent)
    check_stranding(chains[0], agent)

    unfinished = chains[1:]
    check_agreements(unfinished, agent)
    check_held_dates(unfinished[0], agent)
    check_release(unfinished)


with running_server():
    main()
