"""Runs the built server and calls it, for the scripts beside this file."""
import http.client
import json
import os
import subprocess
import sys
import time
import zipfile
from collections import namedtuple
from concurrent.futures import ThreadPoolExecutor
from pathlib import Path

PASSWORD = "a long password"

# The most that a rescue may have.
ANIMALS = 2000
HOMES = 2000
BOND = 30

Home = namedtuple("Home", ["id", "token"])  # The token is its fosterer's.


def call(method, path, body=None, token=None, expect=(200, 201), source=None, key=None):
    connection = http.client.HTTPConnection(
        "127.0.0.1", int(os.environ["PORT"]), source_address=source and (source, 0))
    headers = {"content-type": "application/json"}
    if token:
        headers["authorization"] = f"Bearer {token}"
    if key:
        headers["idempotency-key"] = key
    sent = None if body is None else json.dumps(body, separators=(",", ":"), ensure_ascii=False).encode()
    connection.request(method, path, sent, headers)
    response = connection.getresponse()
    text = response.read()
    connection.close()
    assert response.status in expect, (method, path, response.status, text[:300])
    return json.loads(text) if text else None


def timed(label, path, token):
    start = time.monotonic()
    reply = call("GET", path, token=token)
    print(f"{label}: {time.monotonic() - start:.2f} s", flush=True)
    return reply


def join(number):
    """Returns a new fosterer's token. Sign-ups are limited by address, so they come from several."""
    login = {"name": f"fosterer{number}", "password": PASSWORD}
    return call("POST", "/join", login, source=f"127.0.0.{2 + number % 8}")["token"]


def log_in(name):
    return call("POST", "/login", {"name": name, "password": PASSWORD})["token"]


def add_home(number, capacity, answers=None, pets=None, name="Home"):
    """Joins as a new fosterer, and saves their home."""
    token = join(number)
    profile = {"name": name, "capacity": capacity, "answers": answers or {}, "pets": pets or {}}
    return Home(call("PUT", "/home", profile, token)["id"], token)


def add_animal(admin, name, answers=None):
    return call("POST", "/animals", {"name": name, "answers": answers or {}}, admin)["id"]


def in_parallel(work, items):
    with ThreadPoolExecutor(4) as pool:
        return list(pool.map(work, items))


def fill(admin, home_for, animal_for):
    """Fills both quotas, and returns the homes and the animals' ids.

    Each function is given a number, and returns the named arguments for `add_home` or `add_animal`.
    """
    return (in_parallel(lambda number: add_home(number, **home_for(number)), range(HOMES)),
            in_parallel(lambda number: add_animal(admin, **animal_for(number)), range(ANIMALS)))


def condition(field, value):
    return {"field": field, "test": "equals", "to": {"value": value}}


def run(script, saved=None):
    """Starts a rescue, passes its admin's token to `script`, and stops it when that ends.

    It's a new one, unless `saved` names a zip in this folder of the data that an earlier version left.
    """
    if saved:
        with zipfile.ZipFile(Path(__file__).with_name(saved)) as data:
            data.extractall(script.__name__)
    server = subprocess.Popen(
        [os.environ["PROGRAM"]], stdout=subprocess.PIPE,
        env={**os.environ, "DATA": script.__name__, "ADMIN_NAME": "root", "ADMIN_PASSWORD": PASSWORD})
    try:
        if not server.stdout.readline():
            sys.exit("the server didn't start")
        script(log_in("root"))
    finally:
        server.terminate()
        server.wait()
