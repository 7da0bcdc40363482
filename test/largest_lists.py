#!/usr/bin/env python3
# Renames and removes areas on the built server, under 500 rules of the longest condition. The rename
# has to rewrite each, and each has a pattern that the database has to try against the points.
from plant import MAX_RULES, MAX_STEPS, WIDEST, add_points, call, list_names, new_member, send, start

MAX_CONDITION = 1000

# The pattern stops fitting, which doesn't matter while a point's voltage is 0.
CONDITION = 'area="{}"and(area like"a%"or ' + "voltage_v>1 or " * 63 + "voltage_v=0)"

server = start(seconds_until_recheck=12 * 3600)
try:
    lead = new_member("lena", "safety_lead")
    list_names(lead, "/areas", "a")
    points = add_points(lead, "P", {"energy": "hydraulic", "voltage_v": 0, "area": "a"})
    rule = {"name": WIDEST * 120, "condition": CONDITION.format("a"), "method": "double_block"}
    for _ in range(MAX_RULES):
        call(lead, "POST", "/rules", rule, 201)

    longest = "b" * (MAX_CONDITION - len(CONDITION.format("")))
    refused = call(lead, "PUT", "/areas/1", {"name": longest + "b"}, 409)
    assert refused["error"].startswith(f"{rule['name']}: rule 1 ")

    # Only the last rule refuses this one, so all of the others' new versions are undone.
    last = f"/rules/{MAX_RULES}"
    call(lead, "PUT", last, {**rule, "condition": 'area like"a%"', "replaces_version": 1})
    assert f"rule {MAX_RULES} " in call(lead, "PUT", "/areas/1", {"name": longest}, 409)["error"]
    call(lead, "PUT", last, {**rule, "replaces_version": 2})

    assert call(lead, "PUT", "/areas/1", {"name": longest})["point_count"] == MAX_STEPS
    for id in range(1, MAX_RULES + 1):
        renamed = call(lead, "GET", f"/rules/{id}")
        assert renamed["condition"] == CONDITION.format(longest)
        assert renamed["version"] == (4 if id == MAX_RULES else 2)
    for id in points:
        point = call(lead, "GET", f"/points/{id}")
        assert (point["area"], point["version"]) == (longest, 2)

    # Either answer takes a look at every rule.
    held, spare = (call(lead, "POST", "/areas", {"name": name}, 201)["id"] for name in ["held", "spare"])
    call(lead, "PUT", last, {**rule, "condition": 'area="held"', "replaces_version": 4})
    refused = call(lead, "DELETE", f"/areas/{held}", status=409)
    assert refused["error"].startswith(f"{rule['name']}: rule {MAX_RULES} ")
    assert send(lead, "DELETE", f"/areas/{spare}")[0] == 204
finally:
    server.kill()
    server.wait()
