#!/usr/bin/env python3
"""Leaves as many questions unanswered as the quotas allow, first by pets and then by waiting animals.

A request may only use 256 MiB, and the built server still has to name the right ones.
"""
from built_server import ANIMALS, HOMES, add_animal, add_home, call, condition, in_parallel, run, timed

TRAITS = {f"t{i}": True for i in range(500)}
LACKING_ONE = {**TRAITS, "t7": None}


def define(admin):
    """An animal can only share a home with those that have every trait."""
    keys = list(TRAITS)
    for key in keys:
        call("PUT", f"/fields/animal/{key}", {"question": "Well?", "kind": "yes_no"}, admin)
    for at in range(0, len(keys), 10):
        call("PUT", f"/requirements/r{at}", {
            "name": "Good company", "strength": "firm", "scope": "housemate",
            "needs": [condition(f"housemate.{key}", True) for key in keys[at:at + 10]]}, admin)


def top(backlog, count):
    return [(each["about"]["name"], each["field"], each["holds_up"], each["alone"])
            for each in backlog["questions"][:count]]


def blank_pets(admin):
    """The first home has room for a pair too, and the last is waiting for just one answer."""
    define(admin)
    add_animal(admin, "Rex", TRAITS)
    pair = [add_animal(admin, name, TRAITS) for name in ["Hop", "Skip"]]
    call("POST", "/bonds", {"animals": pair}, admin)
    add_home(0, 2, pets={"First": LACKING_ONE})
    crowd = {f"Pet {i}".ljust(100, "."): {} for i in range(30)}
    in_parallel(lambda number: add_home(number, 1, pets=crowd), range(1, HOMES - 1))
    add_home(HOMES - 1, 1, pets={"Last": LACKING_ONE})

    backlog = timed("the rescue's questions, with blank pets", "/questions?limit=200", admin)
    assert backlog["unknown"] == HOMES + 1 and len(backlog["questions"]) == 200
    assert top(backlog, 2) == [("First", "t7", 2, 2), ("Last", "t7", 1, 1)]
    assert (backlog["fields"][0]["field"], backlog["fields"][0]["holds_up"]) == ("t7", HOMES + 1)


def blank_animals(admin):
    define(admin)
    in_parallel(lambda _: add_animal(admin, "Rex".ljust(100, ".")), range(ANIMALS - 1))
    add_animal(admin, "Last", LACKING_ONE)
    add_home(0, 1, pets={"Kit": TRAITS})
    fosterer = add_home(1, 1, pets={"Tom": LACKING_ONE}).token

    backlog = timed("the rescue's questions, with blank animals", "/questions?limit=200", admin)
    assert backlog["unknown"] == 2 * ANIMALS and len(backlog["questions"]) == 200
    assert top(backlog, 2) == [("Tom", "t7", ANIMALS, 0), ("Last", "t7", 2, 1)]
    [question] = timed("a home's questions", "/home/questions", fosterer)["questions"]
    assert (question["about"]["name"], question["field"]) == ("Tom", "t7")


run(blank_animals)
run(blank_pets)
