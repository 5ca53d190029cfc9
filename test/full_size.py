#!/usr/bin/env python3
"""Fills the built server to its quota of animals and homes, and times each route that matches."""
import random

from built_server import ANIMALS, BOND, HOMES, call, condition, fill, in_parallel, run, timed

TRAITS = 20  # Each has a field on both sides, a home requirement and a housemate requirement.


def answers(rng, share_true):
    """About one answer in ten is missing."""
    return {f"trait_{i}": rng.random() < share_true for i in range(TRAITS) if rng.random() < 0.9}


def define(admin):
    for i in range(TRAITS):
        for side in ["animal", "home"]:
            call("PUT", f"/fields/{side}/trait_{i}", {"question": "Well?", "kind": "yes_no"}, admin)
    for i in range(TRAITS):
        for scope, wanted in [("home", True), ("housemate", False)]:
            call("PUT", f"/requirements/{scope}_{i}", {
                "name": f"{scope} {i}", "strength": "firm", "scope": scope,
                "when": [condition(f"animal.trait_{i}", True)],
                "needs": [condition(f"{scope}.trait_{i}", wanted)]}, admin)


def drawn_home(number):
    rng = random.Random(number)
    pets = {f"Pet {i}": answers(rng, 0.05) for i in range(number % 3)}
    return {"name": f"Home {number}", "capacity": 2, "answers": answers(rng, 0.8), "pets": pets}


def drawn_animal(number):
    return {"name": f"Animal {number}", "answers": answers(random.Random(-number - 1), 0.05)}


def place_largest_bond(admin, home, fosterer, animals):
    """The home and the animals meet every other requirement, so only `company` is in the way."""
    call("PUT", "/fields/home/company_ok", {"question": "Well?", "kind": "yes_no"}, admin)
    call("PUT", "/requirements/company", {
        "name": "company", "strength": "firm", "scope": "housemate", "any_housemate": True,
        "needs": [condition("home.company_ok", True)]}, admin)
    no_traits = {f"trait_{i}": False for i in range(TRAITS)}
    for animal in animals:
        call("PATCH", f"/animals/{animal}", {"answers": no_traits}, admin)
    call("POST", "/bonds", {"animals": animals}, admin)
    call("PUT", "/home", {"name": "Roomy", "capacity": BOND, "pets": {}}, fosterer)

    matches = timed("a bond's matches", f"/animals/{animals[0]}/matches?limit=200", admin)
    assert (matches["suitable"], matches["unknown"]) == (0, 1)
    placement = {"animal": animals[0], "home": home}
    [finding] = call("POST", "/placements", placement, admin, expect=(409,))["pairing"]["findings"]
    assert len(finding["concerns"]) == BOND
    assert [question["field"] for question in finding["missing"]] == ["company_ok"]
    call("PATCH", "/home", {"answers": {"company_ok": True}}, fosterer)
    assert len(call("POST", "/placements", placement, admin)["animals"]) == BOND


def add_species(admin, homes, animals):
    """Every home has said which it refuses, and then the list grows to its limit."""
    def put_fields(options):
        for path, kind in [("animal/species", "choice"), ("home/refuses", "choices")]:
            call("PUT", f"/fields/{path}", {"question": "Which?", "kind": kind, "options": options}, admin)

    new = [f"species {i}" for i in range(98)]
    put_fields(["dog", "cat"])
    in_parallel(lambda home: call("PATCH", "/home", {"answers": {"refuses": ["cat"]}}, home.token), homes)
    put_fields(["dog", "cat"] + new)
    in_parallel(lambda id: call("PATCH", f"/animals/{id}", {"answers": {"species": new[-1]}}, admin), animals)
    call("PUT", "/requirements/species", {
        "name": "species", "strength": "firm", "scope": "home",
        "needs": [{"field": "animal.species", "test": "none_of", "to": {"field": "home.refuses"}}]}, admin)

    matches = timed("matches, with new options", f"/animals/{animals[-1]}/matches?limit=200", admin)
    assert matches["suitable"] == 0 < matches["unknown"]
    backlog = timed("the rescue's questions, with new options", "/questions?limit=200", admin)
    assert (backlog["fields"][0]["field"], backlog["fields"][0]["holds_up"]) == ("refuses", backlog["unknown"])
    asked = [question for question in backlog["questions"] if question["field"] == "refuses"]
    assert asked and all(question["new_options"] == new for question in asked)


def main(admin):
    define(admin)
    homes, animals = fill(admin, drawn_home, drawn_animal)
    call("POST", "/animals", drawn_animal(ANIMALS), admin, expect=(409,))
    call("PUT", "/home", {"name": "One too many", "capacity": 1, "pets": {}}, admin, expect=(409,))

    home, fosterer = homes[2]
    matches = timed("an animal's matches", f"/animals/{animals[0]}/matches?limit=200", admin)
    assert matches["suitable"] + matches["unknown"] + matches["unsuitable"] == HOMES
    matches = timed("a home's matches", f"/homes/{home}/matches?limit=200", admin)
    assert matches["suitable"] + matches["unknown"] + matches["unsuitable"] == ANIMALS
    timed("a home's questions", "/home/questions", fosterer)
    best = matches["items"][0]["animals"][0]["id"]
    call("POST", "/placements", {"animal": best, "home": home}, admin)
    backlog = timed("the rescue's questions", "/questions?limit=200", admin)
    counts = [question["holds_up"] for question in backlog["questions"]]
    assert counts == sorted(counts, reverse=True) and 0 < counts[0] <= backlog["unknown"]

    waiting = [animal for animal in animals if animal != best]
    place_largest_bond(admin, *homes[0], waiting[:BOND])
    add_species(admin, homes, waiting)


run(main)
