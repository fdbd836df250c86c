#!/usr/bin/env python3
# Runs the built server on the largest files that are made to be hard to scrub. It's started in an
# empty folder.
import time

from desk import LARGEST, Desk, call, overlapping


def check_highlighted_log(desk):
    """The largest output of grep --color, with a match in each name and each value."""
    ticket, match = desk.open_ticket(), b"\x1b[01;31m\x1b[Kss\x1b[m\x1b[K"
    name = b"db_pa" + match + b"word="
    count = LARGEST // len(name + match + b"12345678\n")
    log = b"".join(name + b"%07x%sz\n" % (n, match) for n in range(count))
    copy = b"".join(name + b"[SECRET-%d]\n" % (n + 1) for n in range(count))
    assert call(desk.agent, "GET", desk.attach(ticket, log)) == copy
    call(desk.employee, "DELETE", ticket, status=204)


def check_crafted_secrets(desk):
    """Secrets that each begin with the one before are served, and overlapping ones are refused."""
    ticket = desk.open_ticket()
    desk.attach(ticket, b"".join(b"pw=%s\n" % (b"a" * size) for size in range(6, 2049)))
    file, started = desk.attach(ticket, b"a" * LARGEST), time.monotonic()
    assert call(desk.agent, "GET", file) == b"[SECRET-1]"
    assert time.monotonic() - started < 8

    ticket = desk.open_ticket()
    file = overlapping(24, LARGEST // 50)[:LARGEST]
    assert b"secrets" in call(desk.employee, "POST", f"{ticket}/attachments?name=a", file, 422)
    assert call(desk.employee, "GET", f"{ticket}/attachments") == b'{"attachments":[]}'


with Desk() as desk:
    check_highlighted_log(desk)
    check_crafted_secrets(desk)
