#!/usr/bin/env python3
# Runs the built server on a real socket and disk, with the largest files and a full ticket. It's
# started in an empty folder, with the program's path in PROGRAM and a free port in PORT.
import http.client
import json
import os
import random
import re
import socket
import subprocess
import time
from concurrent.futures import ThreadPoolExecutor

PORT = int(os.environ["PORT"])
LARGEST = 8 << 20
STAND_IN = re.compile(rb"\[(?:EMAIL|IP|MAC|SECRET|TERM)-\d+\]")


def start():
    settings = {"OFFICER_NAME": "olga", "OFFICER_PASSWORD": "olga password"}
    with open("server.log", "ab") as log:
        server = subprocess.Popen(
            [os.environ["PROGRAM"]], env={**os.environ, **settings}, stdout=log, stderr=log
        )
    while server.poll() is None:
        try:
            socket.create_connection(("127.0.0.1", PORT)).close()
            return server
        except ConnectionRefusedError:
            time.sleep(0.05)
    raise AssertionError("the server didn't start")


def call(token, method, path, body=None, status=200):
    """Returns the body of the response, which has to have this status."""
    headers = {"Authorization": f"Bearer {token}"} if token else {}
    if isinstance(body, dict):
        body, headers["Content-Type"] = json.dumps(body), "application/json"
    connection = http.client.HTTPConnection("127.0.0.1", PORT, timeout=150)
    connection.request(method, path, body, headers)
    response = connection.getresponse()
    received = response.read()
    connection.close()
    assert response.status == status, (method, path, response.status, received[:200])
    return received


def log_in(name):
    login = {"name": name, "password": f"{name} password"}
    return json.loads(call(None, "POST", "/login", login))["token"]


def hire(name, role):
    person = {"name": name, "password": f"{name} password", "role": role}
    call(officer, "POST", "/people", person, 201)
    return log_in(name)


def open_ticket():
    return "/tickets/" + json.loads(call(employee, "POST", "/tickets", status=201))["id"]


def attach(ticket, file):
    reply = call(employee, "POST", f"{ticket}/attachments?name=falcon.log", file, 201)
    return f"{ticket}/attachments/{json.loads(reply)['id']}"


def make_log(seed):
    """Returns a log of the largest size, the same with \\0 for each value, and those values."""
    rng = random.Random(seed)
    line = b'09:00:%02d INFO \0 "GET /orders?token=\0&page=2" user=<\0> db=\0_eu took 12.5 ms\n'
    log, outline, values = bytearray(), bytearray(), []
    while len(log) < LARGEST - 200:
        shape = line % rng.randrange(60)
        found = (
            b"10.%d.%d.7" % (rng.randrange(256), rng.randrange(256)),
            b"%032x" % rng.getrandbits(128),
            b"user%d@example.com" % rng.randrange(5000),
            rng.choice([b"falcon", b"FALCON"]),
        )
        log += shape.replace(b"\0", b"%s") % found
        outline += shape
        values += found
    padding = b"\n" * (LARGEST - len(log))
    return bytes(log + padding), bytes(outline + padding), values


def check_full_ticket():
    global server
    ticket = open_ticket()
    logs = [make_log(seed) for seed in range(4)]
    files = [attach(ticket, log) for log, _, _ in logs]
    call(employee, "POST", f"{ticket}/attachments?name=a", b"a", 409)
    call(officer, "POST", "/terms", {"term": "Falcon"}, 201)
    with ThreadPoolExecutor(4) as pool:
        copies = list(pool.map(lambda file: call(agent, "GET", file), files))

    pairs = set()
    for copy, (_, outline, values) in zip(copies, logs):
        assert STAND_IN.sub(b"\0", copy) == outline
        pairs.update(zip(values, STAND_IN.findall(copy)))
    assert len(pairs) == len({value for value, _ in pairs}) == len({name for _, name in pairs})

    server.kill()
    server.wait()
    server = start()
    assert call(agent, "GET", files[3]) == copies[3]
    assert call(officer, "GET", files[0] + "/original") == logs[0][0]
    assert b"falcon" not in call(agent, "GET", f"{ticket}/attachments")
    call(officer, "DELETE", ticket, status=204)


def check_most_values():
    """A ticket of nothing but different secrets is what takes the most memory."""
    ticket, count = open_ticket(), LARGEST // 10
    for first in range(0, 4 * count, count):
        file = attach(ticket, b"".join(b"pw=%06x\n" % n for n in range(first, first + count)))
        assert call(agent, "GET", file).endswith(b"\npw=[SECRET-%d]\n" % (first + count + 1))
    call(employee, "DELETE", ticket, status=204)


def check_json_logs():
    """The largest container's log, and the JSON string that has the most secrets."""
    ticket = open_ticket()
    line = rb'{"log":"to \u003c%s\u003e\ntoken=%s\n","stream":"stdout"}' + b"\n"
    count = LARGEST // len(line % (b"ann@example.com", b"12345678"))
    log = b"".join(line % (b"ann@example.com", b"%08x" % n) for n in range(count))
    copy = b"".join(line % (b"[EMAIL-2]", b"[SECRET-%d]" % (n + 3)) for n in range(count))
    assert call(agent, "GET", attach(ticket, log)) == copy
    call(employee, "DELETE", ticket, status=204)

    ticket, count = open_ticket(), (LARGEST - 2) // 12
    file = attach(ticket, b'"' + b"".join(rb"\npw=%05x\/" % n for n in range(count)) + b'"')
    assert call(agent, "GET", file).endswith(rb'\npw=[SECRET-%d]"' % (count + 1))
    call(employee, "DELETE", ticket, status=204)


def check_repetitive_files():
    """Each of these would outlast the server's time limit if a scanner took quadratic time."""
    units = [
        b"a", b"a@", b"1.", b"a:", b"\\", b" ", b"pwd=", b'pwd="', b"pwd=[[", b"pwd:\n ", b"<pwd>",
        b"<pwd><![CDATA[", b"a://b:", b"Bearer ", b"-----BEGIN ", b"\x1b[", b"pwd=aaaaaa\n" + b"a" * 999,
        b'"', b'"\\n",', b'"\\x",', b'"\\npwd=[\\"",', b'"\\npwd:\\n",', b'"pwd":"\\n",',
        b'"pwd:\\n",', b'" pwd:\\n",', b'"pwd a\\n",', b'"pwd=\\\\\\n",',
    ]
    in_string = [rb"\n", rb"\\", rb"\ud83d", rb"\npwd=\"", rb"\npwd:\n ", rb"\npw=a\/aaaa\/"]
    files = [unit * (LARGEST // len(unit)) for unit in units]
    files += [b'"' + unit * ((LARGEST - 1) // len(unit)) for unit in in_string]
    for file in files:
        ticket = open_ticket()
        call(agent, "GET", attach(ticket, file))
        call(employee, "DELETE", ticket, status=204)


server = start()
try:
    officer = log_in("olga")
    agent, employee = hire("abe", "agent"), hire("eve", "employee")
    check_full_ticket()
    check_most_values()
    check_json_logs()
    check_repetitive_files()

    server.terminate()
    assert server.wait(30) == 0, "the server didn't stop cleanly"
    with open("server.log", "rb") as log:
        logged = log.read().lower()
    assert b"original fetched" in logged
    assert b"falcon" not in logged and b"example.com" not in logged, "a value was logged"
finally:
    server.kill()
    server.wait()
