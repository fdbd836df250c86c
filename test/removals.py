#!/usr/bin/env python3
# Removes the largest files on the built server. It's started in an empty folder.
from desk import LARGEST, attach, call, hire, log_in, open_ticket, overlapping, start


def check_full_ticket():
    """Removed files go on filling their ticket, and their secrets stay hidden, across a crash."""
    global server
    ticket, count = open_ticket(employee), LARGEST // 10
    most_secrets = b"".join(b"pw=z%05x\n" % n for n in range(count)).ljust(LARGEST)
    # These secrets add up to more than one change may save.
    most_overlap = (b"pin=hunter22\n" + overlapping(9, LARGEST // 50))[:LARGEST]
    log = (b"tried z%05x hunter22\n" % (count - 1)).ljust(LARGEST)
    kept = attach(employee, ticket, log)
    removed = [attach(employee, ticket, it) for it in [most_secrets, most_overlap, bytes(LARGEST)]]
    copy = call(agent, "GET", kept)
    assert copy.startswith(b"tried [SECRET-1] [SECRET-2]\n")
    for file in removed:
        call(employee, "DELETE", file, status=204)

    server.kill()
    server.wait()
    server = start()
    for file in removed:
        call(agent, "GET", file, status=404)
        call(officer, "GET", f"{file}/original", status=404)
    assert call(agent, "GET", kept) == copy
    assert call(officer, "GET", f"{kept}/original") == log
    call(employee, "POST", f"{ticket}/attachments?name=a", b"a", 409)
    call(employee, "DELETE", ticket, status=204)


server = start()
try:
    officer = log_in("olga")
    agent, employee = hire(officer, "abe", "agent"), hire(officer, "eve", "employee")
    check_full_ticket()
    with open("server.log", "rb") as log:
        logged = log.read()
    assert logged.count(b"file removed") == 3 and b"falcon" not in logged
finally:
    server.kill()
    server.wait()
