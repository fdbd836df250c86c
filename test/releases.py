#!/usr/bin/env python3
# Runs the built server with as many releases as a ticket may have, and with the largest value. It's
# started in an empty folder.
import json

from desk import LARGEST, Desk, call


def check_most_releases(desk):
    """The largest log has 1,000 released addresses and a harmless one, across a crash."""
    ticket, line = desk.open_ticket(), b"%s called %s as %s\n"
    hosts = [b"10.0.%d.%d" % divmod(n, 256) for n in range(1001)]
    rounds = LARGEST // (len(hosts) * len(line % (hosts[-1], b"127.0.0.1", b"ann@example.com")))
    log = b"".join(line % (host, b"127.0.0.1", b"ann@example.com") for host in hosts) * rounds
    file = desk.attach(ticket, log)
    call(desk.officer, "POST", "/harmless", {"address": "127.0.0.1"}, 201)
    copy = call(desk.agent, "GET", file)
    assert copy.startswith(b"[IP-1] called 127.0.0.1 as [EMAIL-3]\n[IP-4] ")

    names = [f"IP-{n}" for n in [*range(1002, 3, -1), 1]]
    for name in names:
        call(desk.officer, "PUT", f"{ticket}/releases/{name}", status=201)
    call(desk.officer, "PUT", f"{ticket}/releases/IP-1003", status=409)
    call(desk.officer, "PUT", f"{ticket}/releases/IP-1", status=200)

    desk.crash_and_restart()
    expected = log.replace(b"ann@example.com", b"[EMAIL-3]").replace(hosts[-1], b"[IP-1003]")
    assert call(desk.agent, "GET", file) == expected
    listed = json.loads(call(desk.employee, "GET", f"{ticket}/releases"))["releases"]
    assert [it["stand_in"] for it in listed] == names
    call(desk.officer, "DELETE", f"{ticket}/releases/IP-1", status=204)
    call(desk.officer, "PUT", f"{ticket}/releases/IP-1003", status=201)
    call(desk.employee, "DELETE", ticket, status=204)


def check_largest_value(desk):
    """One value fills the largest file, and ends with a term that's spelled with an escape."""
    ticket = desk.open_ticket()
    value = rb"hunter\t" * (LARGEST // 8 - 4) + rb"M\u00fcller"
    log = b'{"pw":"%s"}' % value
    file = desk.attach(ticket, log)
    assert call(desk.agent, "GET", file) == b'{"pw":"[SECRET-1]"}'
    looked_up = json.loads(call(desk.officer, "GET", f"{ticket}/stand-ins/SECRET-1"))
    assert looked_up["value"] == value.decode()
    call(desk.officer, "PUT", f"{ticket}/releases/SECRET-1", status=201)
    assert call(desk.agent, "GET", file) == log
    call(desk.officer, "POST", "/terms", {"term": "Müller"}, 201)
    assert call(desk.agent, "GET", file) == b'{"pw":"[SECRET-1]"}'
    call(desk.officer, "DELETE", f"{ticket}/releases/SECRET-1", status=204)
    call(desk.officer, "PUT", f"{ticket}/releases/SECRET-1", status=409)


with Desk() as desk:
    check_most_releases(desk)
    check_largest_value(desk)

    desk.stop()
    logged = desk.logged()
    assert b"value looked up" in logged and b"value released" in logged
    assert b"10.0." not in logged and b"hunter" not in logged, "a value was logged"
