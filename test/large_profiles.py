#!/usr/bin/env python3
"""Fills the built server with profiles of nearly 64 KiB, and checks that it still finds matches."""
from concurrent.futures import ThreadPoolExecutor

from built_server import call, join, run, timed

HOMES = 600  # One address may sign up this many at once.
TRAITS = {f"t{i}": True for i in range(180)}


def add_home(number):
    home = {"name": "Home", "capacity": 1, "pets": {f"Pet {i}": TRAITS for i in range(30)}}
    call("PUT", "/home", home, join(number))


def main(admin):
    for key in TRAITS:
        call("PUT", f"/fields/animal/{key}", {"question": "Well?", "kind": "yes_no"}, admin)
    animal = call("POST", "/animals", {"name": "Rex"}, admin)["id"]
    with ThreadPoolExecutor(4) as pool:
        list(pool.map(add_home, range(HOMES)))

    assert timed("an animal's matches", f"/animals/{animal}/matches", admin)["suitable"] == HOMES


run(main)
