#!/usr/bin/env python3
"""Offers and places every animal that the quota allows, and has the largest bonds declined at length."""
from built_server import ANIMALS, BOND, HOMES, call, condition, fill, in_parallel, run, timed

PAGE = 200
LONGEST = "\x01" * 2000  # Each of these takes six bytes in JSON.


def offer(admin, animal, home):
    return call("POST", "/offers", {"animal": animal, "home": home.id, "note": LONGEST}, admin)["id"]


def respond(home, offer_id, word, body=None, expect=(204,)):
    call("POST", f"/home/offers/{offer_id}/{word}", body, home.token, expect)


def require_calm(admin):
    call("PUT", "/requirements/calm", {
        "name": "calm", "strength": "firm", "scope": "housemate",
        "needs": [condition("housemate.calm", True)]}, admin)


def offer_everyone(admin, animals, homes):
    """Each home is offered 30, and then a new requirement leaves every offer unknown."""
    ids = in_parallel(lambda at: offer(admin, animals[at], homes[at // BOND]), range(ANIMALS))
    require_calm(admin)

    assert len(timed("offers", f"/offers?limit={PAGE}", admin)["items"]) == PAGE
    assert timed("offers, filtered", "/offers?verdict=suitable", admin)["items"] == []
    assert len(timed("a fosterer's offers", "/home/offers", homes[0].token)["offers"]) == BOND
    backlog = timed("the rescue's questions", "/questions", admin)
    assert backlog["unknown"] == ANIMALS and backlog["questions"][0]["holds_up"] == BOND
    respond(homes[0], ids[0], "accept", expect=(409,))

    call("DELETE", "/requirements/calm", token=admin, expect=(204,))
    in_parallel(lambda id: call("DELETE", f"/offers/{id}", token=admin, expect=(204,)), ids)


def move_everyone(admin, animals, homes):
    """Each home has 30 or is offered 30, and a new requirement leaves all of those pairings unknown."""
    placed = in_parallel(
        lambda at: call("POST", "/placements", {"animal": animals[at], "home": homes[at // BOND].id}, admin),
        range(ANIMALS))
    offers = in_parallel(lambda at: offer(admin, animals[at], homes[-1 - at // BOND]), range(ANIMALS))
    require_calm(admin)
    call("PATCH", "/home", {"pets": {"Pet 0": {"calm": None}}}, homes[0].token)

    backlog = timed("the rescue's questions, with placements", f"/questions?limit={PAGE}", admin)
    assert backlog["unknown"] == 2 * ANIMALS
    assert [question["holds_up"] for question in backlog["questions"]] == [2 * BOND] * PAGE
    [question] = timed("a full home's questions", "/home/questions", homes[0].token)["questions"]
    assert question["about"]["name"] == "Pet 0"

    call("DELETE", "/requirements/calm", token=admin, expect=(204,))
    paths = [f"/offers/{id}" for id in offers] + [f"/placements/{each['id']}" for each in placed]
    in_parallel(lambda path: call("DELETE", path, token=admin, expect=(204,)), paths)


def decline_bonds(admin, animals, homes):
    """The first home declines every bond, and every home declines the first bond."""
    bonds = [animals[at:at + BOND] for at in range(0, ANIMALS, BOND)]
    for bond in bonds:
        call("POST", "/bonds", {"animals": bond}, admin)
    for bond, home in [(bond, homes[0]) for bond in bonds[1:]] + [(bonds[0], home) for home in homes]:
        respond(home, offer(admin, bond[0], home), "decline", {"reason": LONGEST})

    assert len(timed("a fosterer's declines", "/home/offers", homes[0].token)["declined"]) == ANIMALS
    matches = timed("a home's matches", f"/homes/{homes[0].id}/matches?limit={PAGE}", admin)
    assert matches["unsuitable"] == len(bonds)
    matches = timed("a bond's matches", f"/animals/{animals[0]}/matches?limit={PAGE}", admin)
    assert matches["unsuitable"] == HOMES and len(matches["items"]) == PAGE
    assert all([each["reason"] for each in item["declined"]] == [LONGEST] * BOND for item in matches["items"])

    call("DELETE", f"/animals/{animals[0]}/bond", token=admin, expect=(204,))
    call("DELETE", f"/animals/{animals[0]}", token=admin, expect=(204,))
    call("DELETE", f"/members/{homes[0].id}", token=admin, expect=(204,))
    assert len(call("GET", "/home/offers", token=homes[1].token)["declined"]) == BOND - 1

    for home in homes[1:3]:
        respond(home, offer(admin, bonds[1][0], home), "accept")
    [placement] = call("GET", "/placements", token=admin)["items"]
    assert placement["home"]["id"] == homes[2].id and len(placement["animals"]) == BOND


def main(admin):
    call("PUT", "/fields/animal/calm", {"question": "Well?", "kind": "yes_no"}, admin)
    pets = {f"Pet {i}": {"calm": True} for i in range(30)}
    homes, animals = fill(admin, lambda _: {"capacity": BOND, "pets": pets}, lambda _: {"name": "Rex"})
    offer_everyone(admin, animals, homes)
    move_everyone(admin, animals, homes)
    decline_bonds(admin, animals, homes)


run(main)
