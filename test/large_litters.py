#!/usr/bin/env python3
"""Fills the built server's quota of animals with the largest litters of the largest profiles."""
import json
import string
import time

from built_server import ANIMALS, add_animal, call, run

NAMES = ["\U0001F408" * 100] * 29

# Long lists of the shortest options take the most work to check for their size.
OPTIONS = (list(string.ascii_letters) + [f"{i}" for i in range(100)])[:100]
LISTS = {f"l{i}": OPTIONS for i in range(145)}


def fullest_answers():
    """With one of NAMES, these make a profile of just 64 KiB."""
    profile = {"name": NAMES[0], "answers": {**LISTS, "note": ""}}
    size = len(json.dumps(profile, separators=(",", ":"), ensure_ascii=False).encode())
    return {**LISTS, "note": "a" * (65536 - size)}


def main(admin):
    for key in LISTS:
        call("PUT", f"/fields/animal/{key}", {"question": "Which?", "kind": "choices", "options": OPTIONS}, admin)
    call("PUT", "/fields/animal/note", {"question": "Notes?", "kind": "text"}, admin)
    answers = fullest_answers()
    original = add_animal(admin, "Kit", answers)

    def copy(names, bonded=False, **options):
        return call("POST", f"/animals/{original}/copies", {"names": names, "bonded": bonded}, admin, **options)

    start = time.monotonic()
    litter = copy(NAMES, bonded=True, key="litter")
    print(f"a litter of {len(NAMES)}: {time.monotonic() - start:.2f} s", flush=True)
    assert [(each["name"], each["answers"], len(each["bonded_with"])) for each in litter["animals"]] \
        == [(name, answers, len(NAMES)) for name in NAMES]

    # The store keeps no reply of over 1 MiB, but it still doesn't repeat the write.
    assert copy(NAMES, bonded=True, key="litter", expect=(409,))["error"] == "already_done"

    for made in range(1 + len(NAMES), ANIMALS, len(NAMES)):
        last = copy(NAMES[:ANIMALS - made])["animals"][-1]
    assert call("GET", f"/animals/{last['id']}", token=admin) == last
    copy(["Ash"], expect=(409,))


run(main)
