"""What the scripts that fill a file share. They need what the scripts in test/ are given."""
import os
import sys
import time

sys.path.insert(0, os.path.join(os.path.dirname(os.path.abspath(__file__)), "..", "test"))
from office import date, hire, log_in, server  # The scripts import these from here.

# The longest texts, and the most documents.
LINE, REASONS = "\U0001f396" * 200, "\U0001f396" * 2000
DOCUMENTS = [{"title": LINE, "location": LINE, "covers": {"from": date(i)}} for i in range(20)]
ALWAYS = {"from": date(0)}
slowest = {}


def one_day(day):
    return {"from": date(day), "through": date(day)}


def timed(name, client, method, path, body=None):
    began = time.monotonic()
    reply = client.call(method, path, body)
    slowest[name] = max(slowest.get(name, 0), time.monotonic() - began)
    return reply


def post(client, claim, verb, **body):
    return timed(verb, client, "POST", f"/claims/{claim}/{verb}", {**body, "reasons": REASONS})


def points(client, person, day):
    return timed("points", client, "GET", f"/people/{person}/points?on={date(day)}")["points"]


def cut_holes(client, claim, n):
    """Grants the veteran's nth claim ten periods of its own, which every derived claim loses, and
    suspends the middle day of each. Returns the periods."""
    starts = [100 * n + 10 * i for i in range(10)]
    periods = [{"from": date(day), "through": date(day + 4)} for day in starts]
    post(client, claim, "grant", periods=periods)
    for day in starts:
        post(client, claim, "suspend", period=one_day(day + 2))
    return periods


def report_slowest(title):
    """Prints the slowest request of each kind since the last report."""
    times = ", ".join(f"{name} {seconds:.2f} s" for name, seconds in slowest.items())
    print(f"{title}: {times}.", flush=True)
    slowest.clear()
