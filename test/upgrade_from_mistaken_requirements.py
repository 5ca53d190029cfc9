#!/usr/bin/env python3
"""Starts the built server on mistaken_requirements.zip, whose firm requirements would now be refused.

- `fence` has the scope `housemate`, and says that a jumper needs a fence of 180 cm.
- `both` needs 120 cm when `animal.species` is `all_of` dog and cat, and `cats` when it's `all_of` cat.
- Ann and Ben each have 100 cm, and only Ben has a pet. Rex is a dog that jumps, Pip is one that
  doesn't, and Tom is a cat.
"""
from built_server import call, run

# These are what the version that saved the data gave.
VERDICTS = {"Ann": {"Rex": "suitable", "Pip": "suitable", "Tom": "unsuitable"},
            "Ben": {"Rex": "unsuitable", "Pip": "suitable", "Tom": "unsuitable"}}


def verdicts(admin):
    return {home["name"]: {pairing["animals"][0]["name"]: pairing["verdict"]
                           for pairing in call("GET", f"/homes/{home['id']}/matches", token=admin)["items"]}
            for home in call("GET", "/homes", token=admin)["items"]}


def requirements(admin):
    return call("GET", "/requirements", token=admin)["requirements"]


def upgraded(admin):
    saved = requirements(admin)
    assert [requirement["any_housemate"] for requirement in saved.values()] == [False] * 3
    assert verdicts(admin) == VERDICTS

    species = {"question": "Well?", "kind": "choice", "options": ["dog", "cat", "snake"]}
    call("PUT", "/fields/animal/species", species, admin, expect=(200,))
    for key, field in [("fence", "scope"), ("both", "when[0]"), ("cats", "when[0]")]:
        assert call("PUT", f"/requirements/{key}", saved[key], admin, expect=(400,))["field"] == field
    assert requirements(admin) == saved and verdicts(admin) == VERDICTS

    call("PUT", "/requirements/mended", {**saved["fence"], "scope": "home"}, admin, expect=(201,))
    for key in saved:
        call("DELETE", f"/requirements/{key}", token=admin, expect=(204,))
    mended = {"Rex": "unsuitable", "Pip": "suitable", "Tom": "suitable"}
    assert verdicts(admin) == {"Ann": mended, "Ben": mended}


run(upgraded, saved="mistaken_requirements.zip")
