#!/usr/bin/env python3
"""Links as many fields as the quotas allow, and adds the most and longest options in one change.

A change only has about a second, and every answer to every one of those fields has to be opened.
"""
import time

from built_server import add_animal, add_home, call, run, timed

FIELDS = [f"{'home' if i % 2 else 'animal'}.f{i}" for i in range(500)]
NEW = [f"{i:02}".ljust(100, "\N{SNAKE}") for i in range(99)]


def put_field(admin, name, options):
    field = {"question": "Which?", "kind": "choices", "options": options}
    call("PUT", "/fields/" + name.replace(".", "/"), field, admin)


def put_requirement(admin, number):
    """The links form a chain, whose far end comes first."""
    links = [498 - (20 * number + i) * 499 // 4000 for i in range(20)]
    conditions = [{"field": FIELDS[at], "test": "none_of", "to": {"field": FIELDS[at + 1]}} for at in links]
    call("PUT", f"/requirements/r{number:03}", {
        "name": "R", "strength": "firm", "scope": "home",
        "when": conditions[:10], "needs": conditions[10:]}, admin)


def nothing_ticked(side):
    return {name.split(".")[1]: [] for name in FIELDS if name.startswith(side)}


def main(admin):
    for name in FIELDS:
        put_field(admin, name, ["first"])
    for number in range(200):
        put_requirement(admin, number)
    profile = {"name": "Ann", "capacity": 1, "answers": nothing_ticked("home"), "pets": {}}
    home, fosterer = add_home(0, **profile)
    rex = add_animal(admin, "Rex", nothing_ticked("animal"))
    assert call("GET", f"/animals/{rex}/matches", token=admin)["suitable"] == 1

    for options in [NEW[:98], NEW]:
        start = time.monotonic()
        put_field(admin, FIELDS[0], ["first"] + options)
        print(f"{len(options)} options in 500 fields: {time.monotonic() - start:.2f} s", flush=True)
    for fields in timed("the fields", "/fields", admin).values():
        assert all(field["options"] == ["first"] + NEW for field in fields.values())
    put_requirement(admin, 0)

    for path, token in [("/questions", admin), ("/home/questions", fosterer)]:
        questions = timed(path, f"{path}?limit=200", token)["questions"]
        assert len(questions) == 200 and all(each["new_options"] == NEW for each in questions)
    pairing = timed("the pairing", f"/animals/{rex}/matches/{home}", admin)
    gaps = [gap for finding in pairing["findings"] for gap in finding["missing"]]
    assert len({gap["field"] for gap in gaps}) == 500 and all(gap["new_options"] == NEW for gap in gaps)
    call("POST", "/placements", {"animal": rex, "home": home}, admin, expect=(409,))

    call("PUT", "/home", profile, fosterer)
    call("POST", "/placements", {"animal": rex, "home": home}, admin)


run(main)
