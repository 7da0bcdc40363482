# Steps for the scripts that run the built server. Each is given the program in PROGRAM, a free port
# in PORT, and an empty database in DATABASE_URL.
import http.client
import json
import os
import socket
import subprocess
import time

PORT = int(os.environ["PORT"])
MAX_RULES, MAX_STEPS = 500, 200
STRICTEST = "double_block_and_bleed_spool_removed"

# False of LONG_AREA, and as slow to find so as a condition can be, since each pattern nearly matches
# at every position. It's the start of a condition.
SLOWEST_FALSE_PART = f'area like"%{"_" * 30}b"or ' * 21
LONG_AREA = "a" * 100

# The character that takes the most JSON, which is six bytes. In a tag or a listed name, that's a quote.
WIDEST = "\x01"


def start(seconds_until_recheck, port=PORT):
    """Starts the server in a time zone where it's nearly 02:00, and waits until it's listening."""
    offset = int(time.time() + seconds_until_recheck - 2 * 3600) % 86400
    zone = f"PLANT{offset // 3600}:{offset // 60 % 60:02}:{offset % 60:02}"
    settings = {"PORT": str(port), "TZ": zone, "ADMIN_NAME": "admin", "ADMIN_PASSWORD": "password of admin"}
    server = subprocess.Popen([os.environ["PROGRAM"]], env={**os.environ, **settings})
    while server.poll() is None:
        try:
            socket.create_connection(("127.0.0.1", port)).close()
            return server
        except ConnectionRefusedError:
            time.sleep(0.05)
    raise AssertionError("the server didn't start")


def send(token, method, path, body=None, port=PORT):
    """Returns the reply's status and its body."""
    headers = {"Content-Type": "application/json"}
    if token:
        headers["Authorization"] = f"Bearer {token}"
    connection = http.client.HTTPConnection("127.0.0.1", port, timeout=60)
    began = time.time()
    connection.request(method, path, None if body is None else json.dumps(body), headers)
    response = connection.getresponse()
    text = response.read()
    connection.close()
    if time.time() - began > 0.25:
        print(f"{method} {path[:40]}: {len(text)} bytes in {time.time() - began:.1f} s", flush=True)
    return response.status, text


def call(token, method, path, body=None, status=200):
    replied, text = send(token, method, path, body)
    assert replied == status, (method, path, replied, text[:300])
    return json.loads(text)


def log_in(name):
    return call(None, "POST", "/login", {"name": name, "password": f"password of {name}"})["token"]


def new_member(name, role):
    account = {"name": name, "password": f"password of {name}", "role": role}
    call(log_in("admin"), "POST", "/accounts", account, 201)
    return log_in(name)


def submit(planner, points, method):
    plan = {"title": WIDEST * 200, "steps": [{"point_id": id, "method": method} for id in points]}
    id = call(planner, "POST", "/procedures", plan, 201)["id"]
    return call(planner, "POST", f"/procedures/{id}/submit")


def list_names(lead, path, *names):
    for name in names:
        call(lead, "POST", path, {"name": name}, 201)


def add_points(lead, prefix, attributes):
    entries = [{"tag": f"{prefix}{n}".ljust(40, '"'), **attributes} for n in range(MAX_STEPS)]
    return [call(lead, "POST", "/points", entry, 201)["id"] for entry in entries]


def restart_for_recheck(server):
    server.kill()
    server.wait()
    return start(seconds_until_recheck=3)


def wait_until_flagged(token, procedure_id):
    """Returns the procedure."""
    deadline = time.time() + 90
    while (procedure := call(token, "GET", f"/procedures/{procedure_id}"))["status"] != "flagged":
        assert time.time() < deadline, "the procedure wasn't flagged"
        time.sleep(0.5)
    return procedure
