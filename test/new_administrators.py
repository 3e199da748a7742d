#!/usr/bin/env python3
# Starts several copies of the built server at once, each with a new ADMIN_NAME.
from concurrent.futures import ThreadPoolExecutor
from office import PORT, log_in, server


def start_and_stop(name, port):
    with server(port, name):
        pass


with server(), ThreadPoolExecutor(3) as pool:
    names = ["admin"]
    for n in range(4):
        added = [f"chief-{n}-{i}" for i in range(3)]
        list(pool.map(start_and_stop, added, range(PORT + 1, PORT + 4)))
        names += added
        with_access = [name for name in names if log_in(name).send("GET", "/claims")[0] == 200]
        assert len(with_access) == 1 and with_access[0] in added, with_access
