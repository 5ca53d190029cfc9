#!/usr/bin/env python3
"""Fills the built server with blank profiles, and checks that it still names the top questions."""
from concurrent.futures import ThreadPoolExecutor

from built_server import call, condition, join, run, timed

HOMES = 600  # One address may sign up this many at once.
TRAITS = {f"t{i}": True for i in range(60)}


def define(admin):
    """An animal can only share a home with those that have every trait."""
    keys = list(TRAITS)
    for key in keys:
        call("PUT", f"/fields/animal/{key}", {"question": "Well?", "kind": "yes_no"}, admin)
    for at in range(0, len(keys), 10):
        call("PUT", f"/requirements/r{at}", {
            "name": "Good company", "strength": "firm", "scope": "housemate",
            "needs": [condition(f"housemate.{key}", True) for key in keys[at:at + 10]]}, admin)


def add_home(number):
    home = {"name": "Home", "capacity": 1, "pets": {f"Pet {i}": {} for i in range(30)}}
    call("PUT", "/home", home, join(number))


def main(admin):
    define(admin)
    call("POST", "/animals", {"name": "Rex", "answers": TRAITS}, admin)
    with ThreadPoolExecutor(4) as pool:
        list(pool.map(add_home, range(HOMES)))

    assert timed("the rescue's questions", "/questions", admin)["unknown"] == HOMES


run(main)
