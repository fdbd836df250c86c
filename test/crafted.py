#!/usr/bin/env python3
# Runs the built server on the largest files that are made to be hard to scrub. It's started in an
# empty folder.
import time

from desk import LARGEST, attach, call, hire, log_in, open_ticket, overlapping, start


def check_highlighted_log():
    """The largest output of grep --color, with a match in each name and each value."""
    ticket, match = open_ticket(employee), b"\x1b[01;31m\x1b[Kss\x1b[m\x1b[K"
    name = b"db_pa" + match + b"word="
    count = LARGEST // len(name + match + b"12345678\n")
    log = b"".join(name + b"%07x%sz\n" % (n, match) for n in range(count))
    copy = b"".join(name + b"[SECRET-%d]\n" % (n + 1) for n in range(count))
    assert call(agent, "GET", attach(employee, ticket, log)) == copy
    call(employee, "DELETE", ticket, status=204)


def check_crafted_secrets():
    """Secrets that each begin with the one before are served, and overlapping ones are refused."""
    ticket = open_ticket(employee)
    attach(employee, ticket, b"".join(b"pw=%s\n" % (b"a" * size) for size in range(6, 2049)))
    file, started = attach(employee, ticket, b"a" * LARGEST), time.monotonic()
    assert call(agent, "GET", file) == b"[SECRET-1]"
    assert time.monotonic() - started < 8

    ticket = open_ticket(employee)
    file = overlapping(24, LARGEST // 50)[:LARGEST]
    assert b"secrets" in call(employee, "POST", f"{ticket}/attachments?name=a", file, 422)
    assert call(employee, "GET", f"{ticket}/attachments") == b'{"attachments":[]}'


server = start()
try:
    officer = log_in("olga")
    agent, employee = hire(officer, "abe", "agent"), hire(officer, "eve", "employee")
    check_highlighted_log()
    check_crafted_secrets()
finally:
    server.kill()
    server.wait()
