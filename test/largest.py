#!/usr/bin/env python3
# Runs the built server with the largest input that its limits allow: 500 rules of the longest
# condition, and procedures of 200 points that every rule has something to say about.
import functools
import sys
import urllib.parse

from plant import (
    LONG_AREA, MAX_RULES, MAX_STEPS, SLOWEST_FALSE_PART, STRICTEST, WIDEST, add_points, call,
    list_names, new_member, restart_for_recheck, start, submit, wait_until_flagged,
)


def read_all(token, path):
    page = call(token, "GET", path)
    items = page["items"]
    while page.get("next"):
        page = call(token, "GET", f"{path}?after={urllib.parse.quote(page['next'])}")
        items += page["items"]
    return items


@functools.cache
def read_judgement(token, id):
    """The largest take seconds to read, so each is only fetched once."""
    return call(token, "GET", f"/judgements/{id}")


def read_everything(token):
    """Whatever has been saved can be read again, by each route that shows it."""
    points, rules = read_all(token, "/points"), read_all(token, "/rules")
    assert (len(points), len(rules)) == (2 * MAX_STEPS, MAX_RULES)
    assert call(token, "GET", "/points/1") == points[0] and call(token, "GET", "/rules/1") == rules[0]
    for path in ("/media", "/areas"):
        assert [listed["point_count"] for listed in read_all(token, path)] == [len(points)]
    assert read_all(token, "/rules/1/versions")[-1] == rules[0]
    for point, part, allowed in [(points[0], "rules", [STRICTEST]), (points[-1], "undecided", [])]:
        choices = call(token, "GET", f"/points/{point['id']}/methods")
        assert len(choices[part]) == MAX_RULES and choices["allowed"] == allowed
    assert call(token, "GET", "/rules/1/preview")["covered"]["count"] == MAX_STEPS
    for procedure in read_all(token, "/procedures"):
        path = f"/procedures/{procedure['id']}"
        assert len(call(token, "GET", path)["steps"]) == MAX_STEPS
        for summary in read_all(token, f"{path}/judgements"):
            assert summary.items() <= read_judgement(token, summary["id"]).items()


server = start(seconds_until_recheck=12 * 3600)
try:
    lead, planner = new_member("lena", "safety_lead"), new_member("paul", "planner")
    crew = new_member("cal", "crew")

    known = {"energy": "hydraulic", "voltage_v": 0, "medium": '"' * 100, "area": LONG_AREA}
    list_names(lead, "/media", known["medium"])
    list_names(lead, "/areas", known["area"])
    measured = add_points(lead, "M", {**known, "pressure_psi": 3500})
    unmeasured = add_points(lead, "U", known)
    approved_before_rules = [submit(planner, points, "single_valve") for points in (measured, unmeasured)]

    # Only the last comparison can be true, so all of them have to be tried.
    false_part = SLOWEST_FALSE_PART if "--slowest" in sys.argv else "voltage_v>1 or " * 65
    condition = false_part + "pressure_psi > 3000"
    rule = {"name": WIDEST * 120, "condition": condition, "method": "double_block_and_bleed"}
    for _ in range(MAX_RULES):
        call(lead, "POST", "/rules", rule, 201)
    for method in ("double_block", "racked_out"):
        assert call(lead, "POST", "/rules", {**rule, "method": method}, 409)["code"] == "too_many_rules"

    for kind in ("", "&kind=valve"):
        preview = call(lead, "GET", "/preview?condition=" + urllib.parse.quote(condition) + kind)
        assert preview["covered"]["count"] == preview["undecided"]["count"] == MAX_STEPS

    for points, kind in [(measured, "shortfalls"), (unmeasured, "undecided")]:
        returned = submit(planner, points, "single_valve")
        assert returned["outcome"] == "returned"
        assert [len(found["rules"]) for found in returned[kind]] == [MAX_RULES] * MAX_STEPS
        assert read_judgement(crew, returned["id"]) == returned

    approval = submit(planner, measured, "double_block_and_bleed")
    assert approval["outcome"] == "approved" and len(approval["judged_by"]) == MAX_RULES

    # A rule can still be changed at the limit. This one leaves the procedure short at every point.
    call(lead, "PUT", "/rules/1", {**rule, "method": STRICTEST, "replaces_version": 1})

    # These points gain a voltage, so every step that's undecided is unsuited as well.
    for id in unmeasured:
        entry = call(lead, "GET", f"/points/{id}")
        call(lead, "PUT", f"/points/{id}", {**known, "tag": entry["tag"], "voltage_v": 1, "replaces_version": 1})

    server = restart_for_recheck(server)
    wait_until_flagged(lead, approval["procedure_id"])
    assert call(lead, "GET", f"/judgements/{approval['id']}") == approval

    # Whatever a submission can judge, so can the recheck, and it finds the same.
    flagged = [wait_until_flagged(lead, earlier["procedure_id"]) for earlier in approved_before_rules]
    for procedure in flagged:
        flag = read_judgement(crew, procedure["judgement_id"])
        returned = call(planner, "POST", f"/procedures/{procedure['id']}/submit")
        assert all(flag[part] == returned[part] for part in ("shortfalls", "undecided", "unsuited", "steps", "judged_by"))
    assert len(flag["unsuited"]) == len(flag["undecided"]) == MAX_STEPS

    read_everything(crew)
finally:
    server.kill()
    server.wait()
