#!/usr/bin/env python3
# Races two copies of the built server on one database, and then kills them.
from concurrent.futures import ThreadPoolExecutor
from datetime import datetime
from office import PORT, Client, date, hire, log_in, server

DOCUMENTS = [{"title": "DD-214", "location": "box 7", "covers": {"from": date(0)}}]
GRANT = {"periods": [{"from": date(0)}], "reasons": "it qualifies"}


def check_family(reader, veteran, spouses):
    points = [reader.call("GET", f"/people/{person}/points")["points"] for person in [veteran, *spouses]]
    assert points == [5] + [0] * len(spouses), points
    for item in reader.call("GET", f"/claims?veteran_id={veteran}")["items"]:
        history = reader.call("GET", f"/claims/{item['id']}")["history"]
        times = [datetime.fromisoformat(entry["at"].replace("Z", "+00:00")) for entry in history]
        assert times == sorted(times), history
        events = [entry["event"] for entry in history]
        if item["kind"] == "derived":
            assert events in (["entered"], ["entered", "granted", "suspended"]), history
        else:
            assert events == ["entered", "granted"], history


with server(), server(PORT + 1), ThreadPoolExecutor(8) as pool:
    admin = log_in("admin")
    (_, ann), (bo_id, bo) = hire(admin, "ann"), hire(admin, "bo")
    bo = Client(bo.token, PORT + 1)
    families = []
    for n in range(40):
        veteran = admin.register(f"veteran-{n}")
        spouses = [admin.register(f"spouse-{n}-{i}") for i in range(3)]
        ids = [admin.enter(veteran, DOCUMENTS, spouse) for spouse in spouses]
        own = admin.enter(veteran, DOCUMENTS)
        ids.insert(n % 4, own)

        # Each copy tries to grant every claim in the file, all at once.
        tries = [(client, claim) for claim in ids for client in (ann, bo)]
        statuses = list(pool.map(lambda t: t[0].send("POST", f"/claims/{t[1]}/grant", GRANT)[0], tries))
        for at, claim in enumerate(ids):
            pair = sorted(statuses[2 * at:2 * at + 2])
            assert pair == [200, 409] or (claim != own and pair == [409, 409]), statuses
        check_family(admin, veteran, spouses)
        families.append((veteran, spouses))

    # A revocation at one copy ends the session at the other.
    admin.call("DELETE", f"/staff/{bo_id}/role")
    assert bo.send("GET", "/claims")[0] == 401

with server():
    assert Client(bo.token).send("GET", "/claims")[0] == 401
    for family in families:
        check_family(ann, *family)
