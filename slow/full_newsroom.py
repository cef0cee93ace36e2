#!/usr/bin/env python3
"""Reissues a table to 100 full desks while others write, within the memory that README.md gives.

It takes a few minutes and 8 GB, so the gate doesn't run it. After `stet build`:

    slow/full_newsroom.py tmp/main
    slow/full_newsroom.py tmp/main --terms

With --terms, every interest has all three terms, and looks back past other releases.
"""
import http.client
import json
import os
import signal
import socket
import subprocess
import sys
import tempfile
import threading
import time
from concurrent.futures import ThreadPoolExecutor

MEMORY = "8G"
PASSWORD = "a long password"
LARGEST = 100_000_000_000
CITY = [str(number).zfill(64) for number in range(10_000)]  # the longest codes that are allowed
TABLES = ["vacancy", "poverty", "rent", "age", "commute"]
TERMS = {"years_back": 5, "confidence": 99, "at_least": 0.01} if "--terms" in sys.argv else {}

with socket.socket() as probe:
    probe.bind(("127.0.0.1", 0))
    PORT = probe.getsockname()[1]


def call(token, method, path, body=None):
    connection = http.client.HTTPConnection("127.0.0.1", PORT, timeout=300)
    headers = {"content-type": "application/json"}
    if token:
        headers["authorization"] = f"Bearer {token}"
    connection.request(method, path, body and json.dumps(body), headers)
    response = connection.getresponse()
    reply = response.read()
    connection.close()
    return response.status, json.loads(reply or "null")


def must(token, method, path, body=None):
    status, reply = call(token, method, path, body)
    assert status < 300, f"{method} {path} got {status}: {reply}"
    return reply


def log_in(name):
    return must(None, "POST", "/login", {"name": name, "password": PASSWORD})["token"]


def hire(editor, name):
    code = must(editor, "POST", "/members", {"name": name})["code"]
    must(None, "POST", "/join", {"code": code, "password": PASSWORD})
    return log_in(name)


def drawing(number):
    return {"name": "🏠" * 120, "areas": CITY[number * 75:][:2_500]}


def fill_desk(member):
    """Draws 100 of the largest beats, watches each in five tables, and returns the first's id."""
    beats = [must(member, "POST", "/beats", drawing(number))["id"] for number in range(100)]
    for beat in beats:
        for table in TABLES:
            interest = {"beat_id": beat, "table_id": table, "watch": "rate_change", **TERMS}
            must(member, "POST", "/interests", interest)
    return beats[0]


def publish(editor, table, year, percent, base=LARGEST):
    figures = {"estimate": LARGEST // 100 * percent, "margin": 1, "base": base, "base_margin": 1}
    body = {"rows": [{"area": area, **figures} for area in CITY]}
    began = time.monotonic()
    must(editor, "PUT", f"/tables/{table}/releases/{year}", body)
    print(f"posted {table} {year} in {time.monotonic() - began:.1f} s", flush=True)


def fill_in_years(editor, table):
    """Gives a table all the releases that it may have. The new ones have no figures."""
    for year in set(range(1975, 2024)) - {2014, 2019}:
        must(editor, "PUT", f"/tables/{table}/releases/{year}", {"rows": [{"area": CITY[0]}]})


def count_corrections(member):
    count, cursor = 0, ""
    while cursor is not None:
        page = must(member, "GET", f"/corrections?from={cursor}")
        count += len(page["corrections"])
        cursor = page.get("next")
    return count


def stall(server):
    """Stops the server in the middle of a reissue, as a slow or busy machine might."""
    time.sleep(15)
    server.send_signal(signal.SIGSTOP)
    time.sleep(11)
    server.send_signal(signal.SIGCONT)


def check(server):
    editor = log_in("editor")
    for table in TABLES:
        must(editor, "PUT", f"/tables/{table}", {"title": table, "areas": CITY})
    members = [editor] + [hire(editor, f"reporter{number}") for number in range(99)]
    assert call(editor, "POST", "/members", {"name": "extra"})[0] == 409
    with ThreadPoolExecutor(4) as pool:
        beats = list(pool.map(fill_desk, members))
    for table in TABLES:
        for year, percent in [(2014, 10), (2019, 50), (2024, 90)]:
            publish(editor, table, year, percent)

    if TERMS:
        fill_in_years(editor, "vacancy")

    is_done = threading.Event()

    # This checks the beat's leads again, and changes none. It may be refused while it waits.
    def keep_writing(member, beat):
        while not is_done.wait(0.5):
            call(member, "PUT", f"/beats/{beat}", drawing(0))

    # A right password is a write too, and a wrong one is soon made to wait for its try.
    def keep_logging_in(name):
        while not is_done.wait(0.5):
            call(None, "POST", "/login", {"name": name, "password": PASSWORD})

    # Each of these reissues corrects two years of leads for every interest in its table.
    with ThreadPoolExecutor(120) as pool:
        writers = [pool.submit(keep_writing, *desk) for desk in zip(members, beats)]
        writers += [pool.submit(keep_logging_in, name) for name in ["reporter0", "nobody"]]
        try:
            publish(editor, "vacancy", 2019, 50, base=None)
            publish(editor, "vacancy", 2019, 20)

            # Each of these has to wait for the ones before it.
            queue = [(table, percent) for table in TABLES for percent in [30, 40, 60]]
            pool.submit(stall, server)
            for reissue in [pool.submit(publish, editor, t, 2019, p) for t, p in queue]:
                reissue.result()
        finally:
            is_done.set()
        for writer in writers:
            writer.result()

    for member in members:
        assert count_corrections(member) == (2 + len(queue)) * 200, "a correction is lost"
        leads = must(member, "GET", "/inbox?year=2019")["leads"]
        assert len(leads) == 500, "a lead is lost"
        for lead in leads:
            assert lead["issue"] == (6 if lead["table_id"] == "vacancy" else 4), "a lead is stale"


with tempfile.TemporaryDirectory() as data:
    settings = {
        "PORT": str(PORT),
        "DATA": data,
        "STET_MEMORY": MEMORY,
        "EDITOR_NAME": "editor",
        "EDITOR_PASSWORD": PASSWORD,
    }
    server = subprocess.Popen([sys.argv[1]], env=os.environ | settings, stdout=subprocess.PIPE)
    try:
        server.stdout.readline()
        check(server)
        print("every reissue was saved, with all of its corrections")
    finally:
        server.kill()
        server.wait()
