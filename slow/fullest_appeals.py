#!/usr/bin/env python3
# Fills veterans' files to every limit, appeals and lifts included. The derived claims' dates are
# broken up first, and then revisions and lifts keep taking them all and giving them all back, which
# makes the longest histories. It needs what the scripts in test/ are given. Its arguments, if any,
# are how many derived claims each file has. Run it on `stet build --dev` too, which is slower.
import sys

from filling import ALWAYS, DOCUMENTS, cut_holes, one_day, points, post, report_slowest, timed
from filling import date, hire, log_in, server


def rule(client, claim, verb, **body):
    post(admin, claim, "appeal", documents=DOCUMENTS[:5])
    return post(client, claim, verb, **body)


def fill(derived_count):
    veteran, spouse = admin.register(f"veteran-{derived_count}"), admin.register(f"spouse-{derived_count}")
    derived = [admin.enter(veteran, DOCUMENTS, spouse) for _ in range(derived_count)]
    own = [admin.enter(veteran, DOCUMENTS) for _ in range(99 - derived_count)]
    for claim in derived:
        post(ann, claim, "grant", periods=[ALWAYS])
        rule(sam, claim, "revise", periods=[ALWAYS])
        for i in range(9):
            post(ann, claim, "suspend", period=one_day(20_000 + 2 * i))

    # Each of the veteran's claims ends up with these, so the holes that it cuts stay open.
    held = {claim: cut_holes(ann, claim, n) for n, claim in enumerate(own)}

    # This gives back the middle day of each hole.
    rule(sam, own[0], "revise", periods=[])
    rule(tia, own[0], "uphold")
    for claim in derived:
        in_force = post(ann, claim, "suspend", period=one_day(30_000))["in_force"]
        assert len(in_force) == 20 * (len(own) - 1) + 11

    # These entries each list all of the claim's periods, and every later change has to read them.
    for claim in derived:
        for _ in range(2):
            suspended = post(ann, claim, "suspend", period=ALWAYS)
            assert suspended["in_force"] == []
            assert len(suspended["history"][-1]["forfeited"]) == 20 * (len(own) - 1)
            assert post(ann, claim, "lift")["in_force"] == in_force

    # While one claim is suspended, another's revision gives the dates back for a lift to take.
    waiting = own[1:]
    while waiting:
        claim = waiting.pop()
        rule(sam, claim, "revise", periods=[ALWAYS])
        assert points(ann, spouse, 105) == 0
        if waiting:
            other = waiting.pop()
            for supervisor in sam, tia:
                post(ann, claim, "suspend", period=ALWAYS)
                rule(supervisor, other, "revise", periods=held[other])
                assert points(ann, spouse, 105) == 10
                post(ann, claim, "lift")
                assert points(ann, spouse, 105) == 0
        rule(tia, claim, "revise", periods=held[claim])
        assert (points(ann, spouse, 101), points(ann, spouse, 105)) == (0, 10)

    for _ in range(20):
        shown = timed("show", ann, "GET", f"/claims/{derived[0]}")
        assert shown["in_force"] == shown["history"][-1]["periods"]
        assert len(shown["in_force"]) == 10 * (len(own) - 1) + 11
        assert points(ann, spouse, 105) == 10

    # Every kind of change is still taken.
    last = admin.enter(veteran, DOCUMENTS)
    post(ann, last, "grant", periods=[ALWAYS])
    post(ann, last, "suspend", period=ALWAYS)
    post(ann, last, "lift")
    rule(sam, last, "uphold")
    rule(sam, last, "revise", periods=[])
    for claim in derived:
        assert post(ann, claim, "suspend", period=ALWAYS)["in_force"] == []
        assert rule(tia, claim, "revise", periods=[{"from": date(10_000)}])["status"] == "granted"
        assert points(ann, spouse, 20_000) == 10


with server():
    admin = log_in("admin")
    (_, ann), (_, sam), (_, tia) = hire(admin, "ann"), hire(admin, "sam", "supervisor"), hire(admin, "tia", "supervisor")

    # With 1, a claim's history is longest. With 33, the file's is. With 50, it has the most rows.
    for derived_count in map(int, sys.argv[1:] or [1, 33, 50]):
        fill(derived_count)
        report_slowest(f"The slowest with {derived_count} derived")
