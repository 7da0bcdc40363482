#!/usr/bin/env python3
# A procedure that takes longer to judge than the 10 s that a job gets by default is still flagged.
import time

from plant import (
    LONG_AREA, MAX_RULES, SLOWEST_FALSE_PART, add_points, call, list_names, new_member,
    restart_for_recheck, start, submit, wait_until_flagged,
)

SECONDS_TO_JUDGE, SAMPLE = 13, 50

server = start(seconds_until_recheck=12 * 3600)
try:
    lead, planner = new_member("lena", "safety_lead"), new_member("paul", "planner")
    list_names(lead, "/areas", LONG_AREA)
    points = add_points(lead, "P", {"energy": "hydraulic", "area": LONG_AREA})
    rule = {"name": "Slow", "condition": SLOWEST_FALSE_PART + "false", "method": "double_block"}
    for _ in range(SAMPLE):
        call(lead, "POST", "/rules", rule, 201)

    began = time.time()
    approval = submit(planner, points, "single_valve")
    assert approval["outcome"] == "approved"

    # How many rules it takes depends on the machine.
    wanted = int(SAMPLE * SECONDS_TO_JUDGE / (time.time() - began))
    for _ in range(SAMPLE, min(wanted, MAX_RULES)):
        call(lead, "POST", "/rules", rule, 201)
    call(lead, "PUT", "/rules/1", {**rule, "condition": "true", "replaces_version": 1})

    server = restart_for_recheck(server)
    wait_until_flagged(lead, approval["procedure_id"])
finally:
    server.kill()
    server.wait()
