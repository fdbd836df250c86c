# Starts the built server in the current folder, and calls it. The program's path is in PROGRAM,
# and a free port in PORT.
import http.client
import json
import os
import socket
import subprocess
import time

PORT = int(os.environ["PORT"])
LARGEST = 8 << 20


def call(token, method, path, body=None, status=200):
    """Returns the body of the response, which has to have this status."""
    headers = {"Authorization": f"Bearer {token}"} if token else {}
    if isinstance(body, dict):
        body, headers["Content-Type"] = json.dumps(body), "application/json"
    connection = http.client.HTTPConnection("127.0.0.1", PORT, timeout=150)
    connection.request(method, path, body, headers)
    response = connection.getresponse()
    received = response.read()
    connection.close()
    assert response.status == status, (method, path, response.status, received[:200])
    return received


def log_in(name):
    login = {"name": name, "password": f"{name} password"}
    return json.loads(call(None, "POST", "/login", login))["token"]


def hire(officer, name, role):
    person = {"name": name, "password": f"{name} password", "role": role}
    call(officer, "POST", "/people", person, 201)
    return log_in(name)


class Desk:
    """Inside a `with`, this is a running server, and the token of one person in each role."""

    def __init__(self, **settings):
        self.settings = {**settings, "OFFICER_NAME": "olga", "OFFICER_PASSWORD": "olga password"}

    def __enter__(self):
        self.start()
        try:
            self.officer = log_in("olga")
            self.agent = hire(self.officer, "abe", "agent")
            self.employee = hire(self.officer, "eve", "employee")
        except BaseException:
            self.kill()
            raise
        return self

    def __exit__(self, *_):
        self.kill()

    def start(self):
        with open("server.log", "ab") as log:
            self.server = subprocess.Popen(
                [os.environ["PROGRAM"]], env={**os.environ, **self.settings}, stdout=log, stderr=log
            )
        while self.server.poll() is None:
            try:
                socket.create_connection(("127.0.0.1", PORT)).close()
                return
            except ConnectionRefusedError:
                time.sleep(0.05)
        raise AssertionError("the server didn't start")

    def kill(self):
        self.server.kill()
        self.server.wait()

    def crash_and_restart(self):
        self.kill()
        self.start()

    def stop(self):
        self.server.terminate()
        assert self.server.wait(30) == 0, "the server didn't stop cleanly"

    def logged(self):
        with open("server.log", "rb") as log:
            return log.read()

    def open_ticket(self):
        return "/tickets/" + json.loads(call(self.employee, "POST", "/tickets", status=201))["id"]

    def attach(self, ticket, file):
        reply = call(self.employee, "POST", f"{ticket}/attachments?name=falcon.log", file, 201)
        return f"{ticket}/attachments/{json.loads(reply)['id']}"


def overlapping(kinds, count):
    """Returns settings with up to 24 kinds of quote. Each runs on to the next quote of its kind."""
    quotes = [b"\\" * depth + mark for depth in range(8) for mark in [b'"', b"'", b"`"]]
    return b"".join(b"pw=%s%050x " % (quotes[n % kinds], n) for n in range(count))
