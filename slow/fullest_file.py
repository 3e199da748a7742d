#!/usr/bin/env python3
# Fills one veteran's file to every limit, with the longest texts and the most broken-up dates, and
# checks that each route still answers. It needs what the scripts in test/ are given.
from filling import ALWAYS, DOCUMENTS, cut_holes, one_day, points, post, report_slowest
from filling import hire, log_in, server

with server():
    admin = log_in("admin")
    _, ann = hire(admin, "ann")
    veteran, spouse = admin.register("veteran"), admin.register("spouse")
    derived = [admin.enter(veteran, DOCUMENTS, spouse) for _ in range(50)]
    own = [admin.enter(veteran, DOCUMENTS) for _ in range(50)]
    one_more = {"kind": "disability", "claimant_id": veteran, "documents": DOCUMENTS}
    assert admin.send("POST", "/claims", one_more)[1]["code"] == "file_full"

    for claim in derived:
        post(ann, claim, "grant", periods=[ALWAYS])
        for i in range(10):
            post(ann, claim, "suspend", period=one_day(9000 + 2 * i))

    for n, claim in enumerate(own):
        cut_holes(ann, claim, n)

    shown = ann.call("GET", f"/claims/{derived[0]}")
    assert (len(shown["history"]), len(shown["in_force"])) == (62, 510)
    for day, expected in [(4990, [5, 0]), (4992, [0, 0]), (4995, [0, 10])]:
        found = [points(ann, who, day) for who in (veteran, spouse)]
        assert found == expected, (day, found)
    assert post(ann, derived[0], "suspend", period=ALWAYS)["in_force"] == []
    report_slowest("The slowest")
