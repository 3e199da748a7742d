"""Helpers for the scripts that drive the built server. They're given the program's path in PROGRAM,
a free port in PORT, and an empty database in DATABASE_URL."""
import contextlib
import datetime
import http.client
import json
import os
import socket
import subprocess
import time

PORT = int(os.environ["PORT"])
PASSWORD = "a password for scripts"


@contextlib.contextmanager
def server(port=PORT, admin="admin"):
    """Runs a copy of the server, and kills it afterward."""
    settings = {"PORT": str(port), "ADMIN_NAME": admin, "ADMIN_PASSWORD": PASSWORD}
    process = subprocess.Popen([os.environ["PROGRAM"]], env={**os.environ, **settings})
    try:
        deadline = time.monotonic() + 60
        while True:
            assert process.poll() is None and time.monotonic() < deadline, "the server didn't start"
            try:
                socket.create_connection(("127.0.0.1", port)).close()
                break
            except ConnectionRefusedError:
                time.sleep(0.05)
        yield process
    finally:
        process.kill()
        process.wait()


class Client:
    def __init__(self, token=None, port=PORT):
        self.token, self.port = token, port

    def send(self, method, path, body=None):
        """Returns the response's status and its JSON."""
        headers = {"Content-Type": "application/json"}
        if self.token:
            headers["Authorization"] = f"Bearer {self.token}"
        with contextlib.closing(http.client.HTTPConnection("127.0.0.1", self.port, timeout=60)) as connection:
            connection.request(method, path, None if body is None else json.dumps(body), headers)
            response = connection.getresponse()
            return response.status, json.loads(response.read() or "null")

    def call(self, method, path, body=None):
        """Like `send`, for a request that has to succeed."""
        status, reply = self.send(method, path, body)
        assert status < 300, (method, path, status, reply)
        return reply

    def register(self, reference):
        return self.call("POST", "/people", {"reference": reference, "name": reference})["id"]

    def enter(self, veteran, documents, spouse=None):
        fields = {"kind": "five_point", "claimant_id": veteran}
        if spouse:
            fields = {"kind": "derived", "claimant_id": spouse, "veteran_id": veteran, "relationship": "spouse"}
        return self.call("POST", "/claims", {**fields, "documents": documents})["id"]


def log_in(name):
    return Client(Client().call("POST", "/login", {"name": name, "password": PASSWORD})["token"])


def hire(admin, name, role="adjudicator"):
    """Returns a new account's id, and a client who is signed in as them."""
    invited = admin.call("POST", "/staff", {"name": name})
    Client().call("POST", "/join", {"code": invited["code"], "password": PASSWORD})
    admin.call("PUT", f"/staff/{invited['id']}/role", {"role": role})
    return invited["id"], log_in(name)


def date(day):
    return str(datetime.date(2000, 1, 1) + datetime.timedelta(day))
