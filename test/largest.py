#!/usr/bin/env python3
# Runs the built server with the largest input that its limits allow: 500 rules of the longest
# condition, and procedures of 200 points that every rule has something to say about.
import sys
import urllib.parse

from plant import (
    LONG_AREA, MAX_RULES, MAX_STEPS, SLOWEST_FALSE_PART, STRICTEST, add_points, call, new_member,
    restart_for_recheck, start, submit, wait_until_flagged,
)

server = start(seconds_until_recheck=12 * 3600)
try:
    lead, planner = new_member("lena", "safety_lead"), new_member("paul", "planner")

    measured = add_points(lead, "M", {"voltage_v": 24, "area": LONG_AREA, "pressure_psi": 3500})
    unmeasured = add_points(lead, "U", {"voltage_v": 24, "area": LONG_AREA})
    approved_before_rules = [submit(planner, points, "single_valve") for points in (measured, unmeasured)]

    # Only the last comparison can be true, so all of them have to be tried.
    false_part = SLOWEST_FALSE_PART if "--slowest" in sys.argv else "voltage_v<1 or " * 65
    condition = false_part + "pressure_psi > 3000"

    # JSON takes six bytes for each of these, and a judgement has a rule's name once for each point.
    rule = {"name": "\x01" * 120, "condition": condition, "method": "double_block_and_bleed"}
    for _ in range(MAX_RULES):
        call(lead, "POST", "/rules", rule, 201)
    assert call(lead, "POST", "/rules", rule, 409)["code"] == "too_many_rules"

    preview = call(lead, "GET", "/preview?condition=" + urllib.parse.quote(condition))
    assert preview["covered"]["count"] == preview["undecided"]["count"] == MAX_STEPS

    for points, kind in [(measured, "shortfalls"), (unmeasured, "undecided")]:
        returned = submit(planner, points, "single_valve")
        assert returned["outcome"] == "returned"
        assert [len(found["rules"]) for found in returned[kind]] == [MAX_RULES] * MAX_STEPS
        assert call(lead, "GET", f"/judgements/{returned['id']}") == returned

    approval = submit(planner, measured, "double_block_and_bleed")
    assert approval["outcome"] == "approved" and len(approval["judged_by"]) == MAX_RULES

    # A rule can still be changed at the limit. This one leaves the procedure short at every point.
    call(lead, "PUT", "/rules/1", {**rule, "method": STRICTEST, "replaces_version": 1})

    server = restart_for_recheck(server)
    wait_until_flagged(lead, approval["procedure_id"])
    assert call(lead, "GET", f"/judgements/{approval['id']}") == approval

    # Whatever a submission can judge, so can the recheck, and it finds the same.
    flagged = [wait_until_flagged(lead, earlier["procedure_id"]) for earlier in approved_before_rules]
    for procedure in flagged:
        flag = call(lead, "GET", f"/judgements/{procedure['judgement_id']}")
        returned = call(planner, "POST", f"/procedures/{procedure['id']}/submit")
        assert all(flag[part] == returned[part] for part in ("shortfalls", "undecided", "steps", "judged_by"))
finally:
    server.kill()
    server.wait()
