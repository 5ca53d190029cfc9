#!/usr/bin/env python3
"""Starts the built server on untracked_options.zip, which a version that tracked no new options saved.

- A firm requirement needs `animal.species` `none_of` `home.refuses`. Both have dog and cat, though
  `refuses` only had cat when Ann answered `["cat"]`. Rex is a big dog, and Tom a small cat.
- Two preferred ones compare fields whose options differ. `size` compares `animal.size` (small, big)
  with `home.sizes` (small, Big), and `crate` compares that with `home.crates` (small, and 98 more).
  Ann takes both of her sizes, and has a small crate.
"""
from built_server import call, log_in, run


def options(admin):
    return {f"{side}/{key}": field["options"]
            for side, fields in call("GET", "/fields", token=admin).items()
            for key, field in fields.items()}


def add_options(admin, path, new, expect=(200,)):
    side, key = path.split("/")
    field = call("GET", "/fields", token=admin)[side][key]
    return call("PUT", f"/fields/{path}", {**field, "options": field["options"] + new}, admin, expect)


def pairings(admin, home):
    matches = call("GET", f"/homes/{home}/matches", token=admin)["items"]
    return {pairing["animals"][0]["name"]: pairing for pairing in matches}


def verdicts(admin, home):
    return {name: pairing["verdict"] for name, pairing in pairings(admin, home).items()}


def old_answers_stand_until_an_option_is_added(admin, ann, home):
    assert verdicts(admin, home) == {"Rex": "suitable", "Tom": "unsuitable"}
    assert call("GET", "/questions", token=admin)["questions"] == []

    add_options(admin, "animal/species", ["snake"])
    listed = options(admin)
    assert listed["animal/species"] == listed["home/refuses"] == ["dog", "cat", "snake"]
    sid = call("POST", "/animals", {"name": "Sid", "answers": {"species": "snake"}}, admin)["id"]
    assert verdicts(admin, home) == {"Rex": "suitable", "Tom": "unsuitable", "Sid": "unknown"}
    call("POST", "/placements", {"animal": sid, "home": home}, admin, expect=(409,))

    asked = {"about": {"kind": "home", "id": home, "name": "Ann"}, "field": "refuses",
             "question": "Well?", "new_options": ["snake"]}
    assert call("GET", "/questions", token=admin)["questions"] == [{**asked, "holds_up": 1, "alone": 1}]
    assert call("GET", "/home/questions", token=ann)["questions"] == [asked]


def old_comparisons_apply_until_they_are_mended(admin, home):
    [finding] = pairings(admin, home)["Rex"]["findings"]
    assert (finding["requirement"], finding["outcome"]) == ("size", "broken")
    size = call("GET", "/requirements", token=admin)["requirements"]["size"]
    assert '"big"' in call("PUT", "/requirements/size", size, admin, expect=(400,))["message"]

    # `crates` has room for one more.
    before = options(admin)
    refusal = add_options(admin, "animal/size", ["huge", "tiny"], expect=(409,))
    assert refusal["error"] == "too_many_options" and options(admin) == before
    add_options(admin, "animal/size", ["Big"])
    assert options(admin) == {**before, "animal/size": ["small", "big", "Big"],
                              "home/crates": before["home/crates"] + ["Big"]}

    call("DELETE", "/requirements/crate", token=admin, expect=(204,))
    add_options(admin, "home/sizes", ["big"])
    call("PUT", "/requirements/size", size, admin)
    [finding] = pairings(admin, home)["Rex"]["findings"]
    assert (finding["requirement"], finding["outcome"]) == ("size", "unknown")


def old_animals_have_no_offers_and_can_be_offered(admin, ann, home):
    assert call("GET", "/offers", token=admin)["items"] == []
    assert call("GET", "/home/offers", token=ann) == {"offers": [], "declined": []}
    rex = call("GET", "/animals", token=admin)["items"][0]
    assert (rex["name"], rex["offered_to"]) == ("Rex", None)
    offer = call("POST", "/offers", {"animal": rex["id"], "home": home}, admin)["id"]
    call("POST", f"/home/offers/{offer}/accept", token=ann, expect=(204,))
    assert call("GET", "/home", token=ann)["fosters"] == [{"id": rex["id"], "name": "Rex"}]


def upgraded(admin):
    ann = log_in("ann")
    home = call("GET", "/home", token=ann)["id"]
    old_answers_stand_until_an_option_is_added(admin, ann, home)
    old_comparisons_apply_until_they_are_mended(admin, home)
    old_animals_have_no_offers_and_can_be_offered(admin, ann, home)


run(upgraded, saved="untracked_options.zip")
