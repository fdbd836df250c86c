#!/usr/bin/env python3
# Runs the built server with as many releases as a ticket may have, and with the largest value. It's
# started in an empty folder.
import json

from desk import LARGEST, attach, call, hire, log_in, open_ticket, start


def check_most_releases():
    """The largest log has 1,000 released addresses and a harmless one, across a crash."""
    global server
    ticket, line = open_ticket(employee), b"%s called %s as %s\n"
    hosts = [b"10.0.%d.%d" % divmod(n, 256) for n in range(1001)]
    rounds = LARGEST // (len(hosts) * len(line % (hosts[-1], b"127.0.0.1", b"ann@example.com")))
    log = b"".join(line % (host, b"127.0.0.1", b"ann@example.com") for host in hosts) * rounds
    file = attach(employee, ticket, log)
    call(officer, "POST", "/harmless", {"address": "127.0.0.1"}, 201)
    assert call(agent, "GET", file).startswith(b"[IP-1] called 127.0.0.1 as [EMAIL-3]\n[IP-4] ")

    names = [f"IP-{n}" for n in [*range(1002, 3, -1), 1]]
    for name in names:
        call(officer, "PUT", f"{ticket}/releases/{name}", status=201)
    call(officer, "PUT", f"{ticket}/releases/IP-1003", status=409)
    call(officer, "PUT", f"{ticket}/releases/IP-1", status=200)

    server.kill()
    server.wait()
    server = start()
    expected = log.replace(b"ann@example.com", b"[EMAIL-3]").replace(hosts[-1], b"[IP-1003]")
    assert call(agent, "GET", file) == expected
    listed = json.loads(call(employee, "GET", f"{ticket}/releases"))["releases"]
    assert [it["stand_in"] for it in listed] == names
    call(officer, "DELETE", f"{ticket}/releases/IP-1", status=204)
    call(officer, "PUT", f"{ticket}/releases/IP-1003", status=201)
    call(employee, "DELETE", ticket, status=204)


def check_largest_value():
    """One value fills the largest file, and ends with a term that's spelled with an escape."""
    ticket = open_ticket(employee)
    value = rb"hunter\t" * (LARGEST // 8 - 4) + rb"M\u00fcller"
    log = b'{"pw":"%s"}' % value
    file = attach(employee, ticket, log)
    assert call(agent, "GET", file) == b'{"pw":"[SECRET-1]"}'
    looked_up = json.loads(call(officer, "GET", f"{ticket}/stand-ins/SECRET-1"))
    assert looked_up["value"] == value.decode()
    call(officer, "PUT", f"{ticket}/releases/SECRET-1", status=201)
    assert call(agent, "GET", file) == log
    call(officer, "POST", "/terms", {"term": "Müller"}, 201)
    assert call(agent, "GET", file) == b'{"pw":"[SECRET-1]"}'
    call(officer, "DELETE", f"{ticket}/releases/SECRET-1", status=204)
    call(officer, "PUT", f"{ticket}/releases/SECRET-1", status=409)


server = start()
try:
    officer = log_in("olga")
    agent, employee = hire(officer, "abe", "agent"), hire(officer, "eve", "employee")
    check_most_releases()
    check_largest_value()

    server.terminate()
    assert server.wait(30) == 0, "the server didn't stop cleanly"
    with open("server.log", "rb") as log:
        logged = log.read()
    assert b"value looked up" in logged and b"value released" in logged
    assert b"10.0." not in logged and b"hunter" not in logged, "a value was logged"
finally:
    server.kill()
    server.wait()
