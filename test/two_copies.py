#!/usr/bin/env python3
# Runs two copies of the built server on one database, and has them do the same thing at once.
from concurrent.futures import ThreadPoolExecutor

from plant import PORT, STRICTEST, call, list_names, new_member, send, start, wait_until_flagged

PORTS = [PORT, PORT + 1]
ROUNDS = 40


def on_both(token, method, path, body=None):
    """Returns the two statuses, the lower first."""
    with ThreadPoolExecutor(2) as pool:
        return sorted(pool.map(lambda port: send(token, method, path, body, port)[0], PORTS))


def stop(servers):
    while servers:
        server = servers.pop()
        server.kill()
        server.wait()


servers = []
try:
    for port in PORTS:
        servers.append(start(12 * 3600, port))
    lead, planner = new_member("lena", "safety_lead"), new_member("paul", "planner")
    rule = {"name": "Everywhere", "condition": "true", "method": "double_block"}
    call(lead, "POST", "/rules", rule, 201)
    entry = {"tag": "HV-101", "energy": "hydraulic"}
    point = call(lead, "POST", "/points", entry, 201)
    plan = {"title": "Replace the seal", "steps": [{"point_id": point["id"], "method": "double_block"}]}

    ids = [call(planner, "POST", "/procedures", plan, 201)["id"] for _ in range(ROUNDS)]
    for version, id in enumerate(ids, start=1):
        assert on_both(planner, "POST", f"/procedures/{id}/submit") == [200, 409]
        assert on_both(lead, "PUT", "/rules/1", {**rule, "replaces_version": version}) == [200, 409]
        assert on_both(lead, "PUT", "/points/1", {**entry, "replaces_version": version}) == [200, 409]

    # One copy renames an area while the other saves a rule about it.
    list_names(lead, "/areas", "unit 0")
    for n in range(ROUNDS):
        about_area = {**rule, "condition": f'area = "unit {n}" and false'}
        with ThreadPoolExecutor(2) as pool:
            renamed = pool.submit(send, lead, "PUT", "/areas/1", {"name": f"unit {n + 1}"}, PORTS[0])
            added = pool.submit(send, lead, "POST", "/rules", about_area, PORTS[1])
        assert renamed.result()[0] == 200 and added.result()[0] in (201, 400)
        for later in call(lead, "GET", "/rules")["items"][1:]:
            assert later["condition"] == f'area = "unit {n + 1}" and false'

    # One copy removes a medium while the other saves a rule about it.
    for n in range(ROUNDS):
        id = call(lead, "POST", "/media", {"name": f"gas {n}"}, 201)["id"]
        about_medium = {**rule, "condition": f'medium != "gas {n}" and false'}
        with ThreadPoolExecutor(2) as pool:
            removed = pool.submit(send, lead, "DELETE", f"/media/{id}", None, PORTS[0])
            added = pool.submit(send, lead, "POST", "/rules", about_medium, PORTS[1])
        assert (removed.result()[0], added.result()[0]) in [(204, 400), (409, 201)]

    call(lead, "PUT", "/rules/1", {**rule, "method": STRICTEST, "replaces_version": ROUNDS + 1})

    # Both are up at 02:00, and each procedure is flagged once.
    stop(servers)
    for port in PORTS:
        servers.append(start(3, port))
    for id in ids:
        wait_until_flagged(lead, id)
    for id in ids:
        judgements = call(lead, "GET", f"/procedures/{id}/judgements")["items"]
        assert [judgement["outcome"] for judgement in judgements] == ["approved", "flagged"]
finally:
    stop(servers)
