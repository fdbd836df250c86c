#!/usr/bin/env python3
# Puts the heaviest loads on the built server, which takes too long for the gate. Pass the names of
# some checks to run just those.
#
#     stet build && PROGRAM=$PWD/tmp/main PORT=8090 slow/load.py
import os
import sys
import tempfile
from pathlib import Path

sys.path.insert(0, str(Path(__file__).resolve().parent.parent / "test"))
from desk import LARGEST, attach, call, hire, log_in, open_ticket, start


def different_secrets(number):
    """Returns a file of the largest size, whose secrets are in no file of another number."""
    count = LARGEST // 10
    return b"".join(b"pw=%06x\n" % n for n in range(number * count, (number + 1) * count))


def heaviest_ticket():
    """Each route serves a full ticket, after terms have given its values more stand-ins."""
    ticket = open_ticket(employee)
    files = [attach(employee, ticket, different_secrets(number)) for number in range(4)]
    for term in ["falcon", "=0", "w=0"]:
        call(officer, "POST", "/terms", {"term": term}, 201)
        for file in files:
            call(agent, "GET", file)
    for person in [employee, agent, officer]:
        call(person, "GET", ticket)
        call(person, "GET", f"{ticket}/attachments")
    assert call(officer, "GET", f"{files[0]}/original") == different_secrets(0)
    call(employee, "DELETE", ticket, status=204)


for check in [heaviest_ticket]:
    if sys.argv[1:] and check.__name__ not in sys.argv[1:]:
        continue
    with tempfile.TemporaryDirectory() as folder:
        os.chdir(folder)
        server = start(STET_MEMORY="3G")
        try:
            officer = log_in("olga")
            agent, employee = hire(officer, "abe", "agent"), hire(officer, "eve", "employee")
            check()
            print(f"{check.__name__} passed")
        finally:
            server.kill()
            server.wait()
