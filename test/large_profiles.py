#!/usr/bin/env python3
"""Fills the built server's quotas with profiles of nearly 64 KiB, and tries every read of them.

A request may only use 256 MiB, and either side's profiles take several times that.
"""
from built_server import ANIMALS, HOMES, call, condition, fill, run, timed

# The two shapes that take the most memory for their size: many short answers, and long lists.
OPTIONS = [f"o{i}" for i in range(100)]
TRAITS = {f"t{i}": True for i in range(180)}
LISTS = {f"l{i}": OPTIONS for i in range(100)}


def define(admin):
    for key in TRAITS:
        call("PUT", f"/fields/animal/{key}", {"question": "Well?", "kind": "yes_no"}, admin)
    for side in ["animal", "home"]:
        for key in LISTS:
            field = {"question": "Which?", "kind": "choices", "options": OPTIONS}
            call("PUT", f"/fields/{side}/{key}", field, admin)
    call("PUT", "/fields/home/garden", {"question": "Well?", "kind": "yes_no"}, admin)


def large_home(number):
    """Half have their bulk in their own answers, and half in their pets'."""
    answers, pets = (LISTS, {}) if number % 2 else ({}, {f"Pet {i}": TRAITS for i in range(30)})
    return {"capacity": 2, "answers": answers, "pets": pets}


def main(admin):
    define(admin)
    homes, animals = fill(admin, large_home, lambda _: {"name": "Rex", "answers": {**TRAITS, **LISTS}})
    home, fosterer = homes[0]
    call("POST", "/placements", {"animal": animals[0], "home": home}, admin)
    placed, waiting = 1, ANIMALS - 1
    call("PUT", "/requirements/garden", {
        "name": "garden", "strength": "firm", "scope": "home",
        "needs": [condition("home.garden", True)]}, admin)

    for path in ["/animals", "/homes", "/placements"]:
        assert timed(path, f"{path}?limit=200", admin)["items"]
    assert call("GET", f"/animals/{animals[1]}", token=admin)["answers"] == {**TRAITS, **LISTS}
    assert call("GET", f"/homes/{home}", token=admin) == call("GET", "/home", token=fosterer)
    assert call("GET", f"/animals/{animals[1]}/matches/{home}", token=admin)["verdict"] == "unknown"

    matches = timed("an animal's matches", f"/animals/{animals[1]}/matches?limit=200", admin)
    assert matches["unknown"] == HOMES
    assert timed("a home's matches", f"/homes/{home}/matches?limit=200", admin)["unknown"] == waiting
    [question] = timed("a home's questions", "/home/questions", fosterer)["questions"]
    assert question["field"] == "garden"
    assert timed("the rescue's questions", "/questions", admin)["unknown"] == HOMES * waiting + placed


run(main)
