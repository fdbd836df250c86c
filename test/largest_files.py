#!/usr/bin/env python3
# Runs the built server on a real socket and disk, with the largest files and a full ticket. It's
# started in an empty folder.
import random
import re
from concurrent.futures import ThreadPoolExecutor

from desk import LARGEST, Desk, call

STAND_IN = re.compile(rb"\[(?:EMAIL|IP|MAC|SECRET|TERM)-\d+\]")


def make_log(seed):
    """Returns a log of the largest size, the same with \\0 for each value, and those values."""
    rng = random.Random(seed)
    line = b'09:00:%02d INFO \0 "GET /orders?token=\0&page=2" user=<\0> db=\0_eu took 12.5 ms\n'
    log, outline, values = bytearray(), bytearray(), []
    while len(log) < LARGEST - 200:
        shape = line % rng.randrange(60)
        found = (
            b"10.%d.%d.7" % (rng.randrange(256), rng.randrange(256)),
            b"%032x" % rng.getrandbits(128),
            b"user%d@example.com" % rng.randrange(5000),
            rng.choice([b"falcon", b"FALCON"]),
        )
        log += shape.replace(b"\0", b"%s") % found
        outline += shape
        values += found
    padding = b"\n" * (LARGEST - len(log))
    return bytes(log + padding), bytes(outline + padding), values


def check_full_ticket(desk):
    ticket = desk.open_ticket()
    logs = [make_log(seed) for seed in range(4)]
    files = [desk.attach(ticket, log) for log, _, _ in logs]
    call(desk.employee, "POST", f"{ticket}/attachments?name=a", b"a", 409)
    call(desk.officer, "POST", "/terms", {"term": "Falcon"}, 201)
    with ThreadPoolExecutor(4) as pool:
        copies = list(pool.map(lambda file: call(desk.agent, "GET", file), files))

    pairs = set()
    for copy, (_, outline, values) in zip(copies, logs):
        assert STAND_IN.sub(b"\0", copy) == outline
        pairs.update(zip(values, STAND_IN.findall(copy)))
    assert len(pairs) == len({value for value, _ in pairs}) == len({name for _, name in pairs})

    desk.crash_and_restart()
    assert call(desk.agent, "GET", files[3]) == copies[3]
    assert call(desk.officer, "GET", files[0] + "/original") == logs[0][0]
    assert b"falcon" not in call(desk.agent, "GET", f"{ticket}/attachments")
    call(desk.officer, "DELETE", ticket, status=204)


def check_json_logs(desk):
    """The largest container's log, and the JSON string that has the most secrets."""
    ticket = desk.open_ticket()
    line = rb'{"log":"to \u003c%s\u003e\ntoken=%s\n","stream":"stdout"}' + b"\n"
    count = LARGEST // len(line % (b"ann@example.com", b"12345678"))
    log = b"".join(line % (b"ann@example.com", b"%08x" % n) for n in range(count))
    copy = b"".join(line % (b"[EMAIL-2]", b"[SECRET-%d]" % (n + 3)) for n in range(count))
    assert call(desk.agent, "GET", desk.attach(ticket, log)) == copy
    call(desk.employee, "DELETE", ticket, status=204)

    ticket, count = desk.open_ticket(), (LARGEST - 2) // 12
    string = b'"' + b"".join(rb"\npw=%05x\/" % n for n in range(count)) + b'"'
    file = desk.attach(ticket, string)
    assert call(desk.agent, "GET", file).endswith(rb'\npw=[SECRET-%d]"' % (count + 1))
    call(desk.employee, "DELETE", ticket, status=204)


def check_repetitive_files(desk):
    """Each of these would outlast the server's time limit if a scanner took quadratic time."""
    units = [
        b"a", b"a@", b"1.", b"a:", b"\\", b" ", b"pwd=", b'pwd="', b"pwd=[[", b"pwd:\n ", b"<pwd>",
        b"<pwd><![CDATA[", b"a://b:", b"Bearer ", b"-----BEGIN ", b"\x1b[", b"pwd=aaaaaa\n" + b"a" * 999,
        b'"', b'"\\n",', b'"\\x",', b'"\\npwd=[\\"",', b'"\\npwd:\\n",', b'"pwd":"\\n",',
        b'"pwd:\\n",', b'" pwd:\\n",', b'"pwd a\\n",', b'"pwd=\\\\\\n",', b"a:b@tcp(",
    ]
    in_string = [rb"\n", rb"\\", rb"\ud83d", rb"\npwd=\"", rb"\npwd:\n ", rb"\npw=a\/aaaa\/"]
    files = [unit * (LARGEST // len(unit)) for unit in units]
    files += [b'"' + unit * ((LARGEST - 1) // len(unit)) for unit in in_string]
    for file in files:
        ticket = desk.open_ticket()
        call(desk.agent, "GET", desk.attach(ticket, file))
        call(desk.employee, "DELETE", ticket, status=204)


with Desk() as desk:
    check_full_ticket(desk)
    check_json_logs(desk)
    check_repetitive_files(desk)

    desk.stop()
    logged = desk.logged().lower()
    assert b"original fetched" in logged
    assert b"falcon" not in logged and b"example.com" not in logged, "a value was logged"
