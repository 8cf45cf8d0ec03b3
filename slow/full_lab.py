#!/usr/bin/env python3
"""Fills a lab with 5,000 waiting tickets of the largest size, no two alike, and works on it.

It takes about two minutes. Usage: slow/full_lab.py PROGRAM [PORT]
"""
import http.client
import json
import os
import random
import subprocess
import sys
import tempfile
import time
from concurrent.futures import ThreadPoolExecutor

PROGRAM = sys.argv[1]
PORT = sys.argv[2] if len(sys.argv) > 2 else "8095"
TICKETS = 5000
# The longest seat, with capitals and separate accents, which take the most work to compare.
SEAT = "Ω\u0314\u0342\u0345" * 15


def call(method, path, status, token=None, body=None, source="127.0.0.1"):
    connection = http.client.HTTPConnection("127.0.0.1", int(PORT), 60, (source, 0))
    headers = {"content-type": "application/json"}
    if token:
        headers["authorization"] = f"Bearer {token}"
    connection.request(method, path, json.dumps(body).encode() if body else b"", headers)
    response = connection.getresponse()
    reply = response.read()
    connection.close()
    assert response.status == status, (method, path, response.status, reply[:300])
    return json.loads(reply)


def timed(method, path, status, token, body=None):
    started = time.monotonic()
    reply = call(method, path, status, token, body)
    print(f"{method} {path}: {time.monotonic() - started:.2f} s")
    return reply


def join_and_ask(number, status=201):
    # One address may only sign up 600 students an hour.
    login = {"name": f"student{number}", "password": "a long password"}
    token = call("POST", "/join", 200, body=login, source=f"127.0.0.{2 + number % 20}")["token"]
    # These are 123 of the longest words that are kept, in letters of two bytes.
    letters = random.Random(number)
    error = " ".join("".join(letters.choices("абвгдежзик", k=40)) for _ in range(123))
    ticket = call("POST", "/tickets", status, token, {"seat": SEAT, "exercise": "1", "error": error})
    return ticket.get("id"), token


def work_on_full_lab():
    ida = call("POST", "/login", 200, body={"name": "ida", "password": "ida password"})["token"]
    lab = call("POST", "/labs", 201, ida, {"title": "Full"})["id"]
    with ThreadPoolExecutor(4) as pool:
        tokens = dict(pool.map(join_and_ask, range(TICKETS)))
    join_and_ask(TICKETS, status=409)

    assert len(timed("GET", "/queue", 200, ida)["queue"]) == TICKETS
    visit = timed("POST", "/visits", 201, ida)
    timed("POST", f"/visits/{visit['id']}/finish", 200, ida)

    # That student goes to the back of the queue, and then everyone is overdue.
    ticket = visit["tickets"][0]["id"]
    call("POST", f"/tickets/{ticket}/answer", 200, tokens[ticket], {"unstuck": False})
    call("PUT", f"/labs/{lab}/wait-limit", 200, ida, {"seconds": 1})
    time.sleep(1.1)
    queue = timed("GET", "/queue", 200, ida)["queue"]
    assert all(place["overdue"] for place in queue) and queue[TICKETS - 1]["next"]
    visit = timed("POST", "/visits", 201, ida)
    assert visit["out_of_turn"] and visit["tickets"][0]["id"] == ticket

    # Everyone shares one seat, so looking for another goes through them all.
    add = f"/visits/{visit['id']}/add"
    assert timed("POST", add, 409, ida, {"seat": "Z9"})["error"] == "nobody_waiting"
    for size in range(2, 7):
        assert len(timed("POST", add, 200, ida, {"seat": SEAT})["tickets"]) == size
    assert timed("POST", add, 409, ida, {"seat": SEAT})["error"] == "visit_full"
    timed("POST", f"/visits/{visit['id']}/finish", 200, ida)

    report = timed("GET", f"/labs/{lab}/report", 200, ida)
    assert len(report["problems"]) == TICKETS and report["out_of_turn_visits"] == 1
    waits = [line["longest_wait_seconds"] for line in report["problems"]]
    assert report["longest_wait_seconds"] == max(waits) >= 1


with tempfile.TemporaryDirectory() as folder:
    settings = {
        "DATA": os.path.join(folder, "data"),
        "PORT": PORT,
        "INSTRUCTOR_NAME": "ida",
        "INSTRUCTOR_PASSWORD": "ida password",
    }
    server = subprocess.Popen(
        [PROGRAM], env=os.environ | settings, stdout=subprocess.PIPE, stderr=subprocess.DEVNULL
    )
    try:
        assert server.stdout.readline(), "the server didn't start"
        work_on_full_lab()
    finally:
        server.terminate()
        server.wait()
