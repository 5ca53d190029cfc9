#!/usr/bin/env python3
"""Starts the built server on tracked_options.zip, which records the options that each answer was given for.

- A firm requirement needs `home.skills` `all_of` `animal.care`. Both had meds, and then gained bottle.
- Ann has room for two. She, her pet Bob and the waiting Rex then each answered `["meds"]`.
- After that, both fields gained splint. If those records were lost, bottle would be asked about too.
"""
from built_server import call, run


def asked(admin):
    return [(each["about"]["name"], each["field"], each["new_options"])
            for each in call("GET", "/questions", token=admin)["questions"]]


def upgraded(admin):
    assert asked(admin) == [("Ann", "skills", ["splint"]), ("Rex", "care", ["splint"])]

    call("PUT", "/requirements/nursing", {
        "name": "nursing", "strength": "firm", "scope": "housemate", "rules_out": True,
        "when": [{"field": "housemate.care", "test": "any_of", "to": {"value": ["bottle", "splint"]}}]}, admin)
    assert ("Bob", "care", ["splint"]) in asked(admin)


run(upgraded, saved="tracked_options.zip")
