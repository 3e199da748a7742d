#!/usr/bin/env python3
# Fills one veteran's file to every limit, with the longest texts and the most broken-up dates, and
# checks that each route still answers. It needs what the scripts in test/ are given.
import os
import sys
import time

sys.path.insert(0, os.path.join(os.path.dirname(os.path.abspath(__file__)), "..", "test"))
from office import date, hire, log_in, server

LINE, REASONS = "\U0001f396" * 200, "\U0001f396" * 2000
DOCUMENTS = [{"title": LINE, "location": LINE, "covers": {"from": date(i)}} for i in range(20)]
slowest = 0


def post(client, path, **body):
    global slowest
    began = time.monotonic()
    reply = client.call("POST", path, {**body, "reasons": REASONS})
    slowest = max(slowest, time.monotonic() - began)
    return reply


def one_day(day):
    return {"from": date(day), "through": date(day)}


with server() as process:
    admin = log_in("admin")
    _, ann = hire(admin, "ann")
    veteran, spouse = admin.register("veteran"), admin.register("spouse")
    derived = [admin.enter(veteran, DOCUMENTS, spouse) for _ in range(50)]
    own = [admin.enter(veteran, DOCUMENTS) for _ in range(50)]
    one_more = {"kind": "disability", "claimant_id": veteran, "documents": DOCUMENTS}
    assert admin.send("POST", "/claims", one_more)[1]["code"] == "file_full"

    for claim in derived:
        post(ann, f"/claims/{claim}/grant", periods=[{"from": date(0)}])
        for i in range(10):
            post(ann, f"/claims/{claim}/suspend", period=one_day(9000 + 2 * i))

    # Each of these cuts ten more holes in every derived claim.
    for n, claim in enumerate(own):
        starts = [100 * n + 10 * i for i in range(10)]
        post(ann, f"/claims/{claim}/grant", periods=[{"from": date(d), "through": date(d + 4)} for d in starts])
        for day in starts:
            post(ann, f"/claims/{claim}/suspend", period=one_day(day + 2))

    shown = ann.call("GET", f"/claims/{derived[0]}")
    assert (len(shown["history"]), len(shown["in_force"])) == (62, 510)
    for day, expected in [(4990, [5, 0]), (4992, [0, 0]), (4995, [0, 10])]:
        points = [ann.call("GET", f"/people/{who}/points?on={date(day)}")["points"] for who in (veteran, spouse)]
        assert points == expected, (day, points)
    assert post(ann, f"/claims/{derived[0]}/suspend", period={"from": date(0)})["in_force"] == []
    print(f"The slowest change took {slowest:.2f} s.")
