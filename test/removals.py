#!/usr/bin/env python3
# Removes the largest files on the built server. It's started in an empty folder.
from desk import LARGEST, Desk, call, overlapping


def check_full_ticket(desk):
    """Removed files go on filling their ticket, and their secrets stay hidden, across a crash."""
    ticket, count = desk.open_ticket(), LARGEST // 10
    most_secrets = b"".join(b"pw=z%05x\n" % n for n in range(count)).ljust(LARGEST)
    # These secrets add up to more than one change may save.
    most_overlap = (b"pin=hunter22\n" + overlapping(9, LARGEST // 50))[:LARGEST]
    log = (b"tried z%05x hunter22\n" % (count - 1)).ljust(LARGEST)
    kept = desk.attach(ticket, log)
    removed = [desk.attach(ticket, it) for it in [most_secrets, most_overlap, bytes(LARGEST)]]
    copy = call(desk.agent, "GET", kept)
    assert copy.startswith(b"tried [SECRET-1] [SECRET-2]\n")
    for file in removed:
        call(desk.employee, "DELETE", file, status=204)

    desk.crash_and_restart()
    for file in removed:
        call(desk.agent, "GET", file, status=404)
        call(desk.officer, "GET", f"{file}/original", status=404)
    assert call(desk.agent, "GET", kept) == copy
    assert call(desk.officer, "GET", f"{kept}/original") == log
    call(desk.employee, "POST", f"{ticket}/attachments?name=a", b"a", 409)
    call(desk.employee, "DELETE", ticket, status=204)


with Desk() as desk:
    check_full_ticket(desk)
    logged = desk.logged()
    assert logged.count(b"file removed") == 3 and b"falcon" not in logged
