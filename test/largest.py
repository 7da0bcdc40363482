#!/usr/bin/env python3
# Runs the built server with the largest input that its limits allow: 500 rules of the longest
# condition, and procedures of 200 points that every rule has something to say about. It's given the
# program in PROGRAM, a free port in PORT, and an empty database in DATABASE_URL.
import http.client
import json
import os
import socket
import subprocess
import sys
import time
import urllib.parse

PORT = int(os.environ["PORT"])
MAX_RULES, MAX_STEPS = 500, 200
STRICTEST = "double_block_and_bleed_spool_removed"


def start(seconds_until_recheck):
    """Starts the server in a time zone where it's nearly 02:00, and waits until it's listening."""
    offset = int(time.time() + seconds_until_recheck - 2 * 3600) % 86400
    zone = f"PLANT{offset // 3600}:{offset // 60 % 60:02}:{offset % 60:02}"
    settings = {"TZ": zone, "ADMIN_NAME": "admin", "ADMIN_PASSWORD": "password of admin"}
    server = subprocess.Popen([os.environ["PROGRAM"]], env={**os.environ, **settings})
    while server.poll() is None:
        try:
            socket.create_connection(("127.0.0.1", PORT)).close()
            return server
        except ConnectionRefusedError:
            time.sleep(0.05)
    raise AssertionError("the server didn't start")


def call(token, method, path, body=None, status=200):
    headers = {"Content-Type": "application/json"}
    if token:
        headers["Authorization"] = f"Bearer {token}"
    connection = http.client.HTTPConnection("127.0.0.1", PORT, timeout=60)
    began = time.time()
    connection.request(method, path, None if body is None else json.dumps(body), headers)
    response = connection.getresponse()
    text = response.read()
    connection.close()
    if time.time() - began > 0.25:
        print(f"{method} {path[:40]}: {len(text)} bytes in {time.time() - began:.1f} s", flush=True)
    assert response.status == status, (method, path, response.status, text[:300])
    return json.loads(text)


def log_in(name):
    return call(None, "POST", "/login", {"name": name, "password": f"password of {name}"})["token"]


def new_member(name, role):
    account = {"name": name, "password": f"password of {name}", "role": role}
    call(log_in("admin"), "POST", "/accounts", account, 201)
    return log_in(name)


def submit(planner, points, method):
    plan = {"title": "T" * 200, "steps": [{"point_id": id, "method": method} for id in points]}
    id = call(planner, "POST", "/procedures", plan, 201)["id"]
    return call(planner, "POST", f"/procedures/{id}/submit")


def add_points(lead, prefix, attributes):
    entries = [{"tag": f"{prefix}{n}".ljust(40, "x"), **attributes} for n in range(MAX_STEPS)]
    return [call(lead, "POST", "/points", entry, 201)["id"] for entry in entries]


server = start(seconds_until_recheck=12 * 3600)
try:
    lead, planner = new_member("lena", "safety_lead"), new_member("paul", "planner")

    # Only the last comparison can be true, so all of them have to be tried. The slowest are patterns
    # that nearly match at every position.
    false_part = f'area like "%{"a" * 50}b" or ' * 14 if "--slowest" in sys.argv else "voltage_v<1 or " * 65
    condition = false_part + "pressure_psi > 3000"
    rule = {"name": "R" * 120, "condition": condition, "method": "double_block_and_bleed"}
    for _ in range(MAX_RULES):
        call(lead, "POST", "/rules", rule, 201)
    assert call(lead, "POST", "/rules", rule, 409)["code"] == "too_many_rules"

    measured = add_points(lead, "M", {"voltage_v": 24, "area": "a" * 100, "pressure_psi": 3500})
    unmeasured = add_points(lead, "U", {"voltage_v": 24, "area": "a" * 100})
    preview = call(lead, "GET", "/preview?condition=" + urllib.parse.quote(condition))
    assert preview["covered"]["count"] == preview["undecided"]["count"] == MAX_STEPS

    for points, kind in [(measured, "shortfalls"), (unmeasured, "undecided")]:
        returned = submit(planner, points, "single_valve")
        assert returned["outcome"] == "returned"
        assert [len(found["rules"]) for found in returned[kind]] == [MAX_RULES] * MAX_STEPS
        assert call(lead, "GET", f"/judgements/{returned['id']}") == returned

    approval = submit(planner, measured, "double_block_and_bleed")
    assert approval["outcome"] == "approved" and len(approval["judged_by"]) == MAX_RULES

    # A rule can still be changed at the limit. This one leaves the procedure short at every point.
    call(lead, "PUT", "/rules/1", {**rule, "method": STRICTEST, "replaces_version": 1})

    server.kill()
    server.wait()
    server = start(seconds_until_recheck=3)
    deadline = time.time() + 90
    while call(lead, "GET", f"/procedures/{approval['procedure_id']}")["status"] != "flagged":
        assert time.time() < deadline, "the procedure wasn't flagged"
        time.sleep(0.5)
    assert call(lead, "GET", f"/judgements/{approval['id']}") == approval
finally:
    server.kill()
    server.wait()
