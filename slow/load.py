#!/usr/bin/env python3
# Puts the heaviest loads on the built server, which takes too long for the gate. Pass the names of
# some checks to run just those.
#
#     stet build && PROGRAM=$PWD/tmp/main PORT=8090 slow/load.py
import os
import random
import re
import sys
import tempfile
import time
from concurrent.futures import ThreadPoolExecutor
from pathlib import Path

sys.path.insert(0, str(Path(__file__).resolve().parent.parent / "test"))
from desk import LARGEST, Desk, call, overlapping


def different_secrets(number):
    """Returns a file of the largest size, whose secrets are in no file of another number."""
    count = LARGEST // 10
    return b"".join(b"pw=%06x\n" % n for n in range(number * count, (number + 1) * count))


def most_values(desk):
    """A ticket of nothing but different secrets is what takes the most memory."""
    # With this term, the file's name takes the first stand-in.
    call(desk.officer, "POST", "/terms", {"term": "Falcon"}, 201)
    ticket, count = desk.open_ticket(), LARGEST // 10
    for first in range(0, 4 * count, count):
        file = desk.attach(ticket, different_secrets(first // count))
        assert call(desk.agent, "GET", file).endswith(b"\npw=[SECRET-%d]\n" % (first + count + 1))
    call(desk.employee, "DELETE", ticket, status=204)


def heaviest_ticket(desk):
    """Each route serves a full ticket, after terms have given its values more stand-ins."""
    ticket = desk.open_ticket()
    files = [desk.attach(ticket, different_secrets(number)) for number in range(4)]
    for term in ["falcon", "=0", "w=0"]:
        call(desk.officer, "POST", "/terms", {"term": term}, 201)
        for file in files:
            call(desk.agent, "GET", file)
    for person in [desk.employee, desk.agent, desk.officer]:
        call(person, "GET", ticket)
        call(person, "GET", f"{ticket}/attachments")
    assert call(desk.officer, "GET", f"{files[0]}/original") == different_secrets(0)
    call(desk.employee, "DELETE", ticket, status=204)


def heaviest_releases(desk):
    """The last stand-in of a full ticket is looked up and released, with both lists full."""
    for n in range(10_000):
        call(desk.officer, "POST", "/terms", {"term": f"falcon {n} ".ljust(500, "x")}, 201)
        address = f"{n}@example.com".rjust(500, "x")
        call(desk.officer, "POST", "/harmless", {"address": address}, 201)
    call(desk.officer, "POST", "/harmless", {"address": "::1"}, 409)
    ticket, count = desk.open_ticket(), 4 * (LARGEST // 10)
    files = [desk.attach(ticket, different_secrets(number)) for number in range(4)]
    for file in files:
        call(desk.agent, "GET", file)
    looked_up = call(desk.officer, "GET", f"{ticket}/stand-ins/SECRET-{count}")
    assert b'"%06x"' % (count - 1) in looked_up
    call(desk.officer, "PUT", f"{ticket}/releases/SECRET-{count}", status=201)
    assert call(desk.agent, "GET", files[3]).endswith(b"]\npw=%06x\n" % (count - 1))
    call(desk.employee, "DELETE", ticket, status=204)


def repeated_release(desk):
    """A released value with a backslash is searched for terms wherever it stands."""
    ticket, log = desk.open_ticket(), b"pw=\\t\n" * (LARGEST // 6)
    file = desk.attach(ticket, log)
    call(desk.agent, "GET", file)
    call(desk.officer, "PUT", f"{ticket}/releases/SECRET-1", status=201)
    started = time.monotonic()
    assert call(desk.agent, "GET", file) == log
    assert time.monotonic() - started < 5


def download_at_once(desk, files):
    with ThreadPoolExecutor(len(files)) as pool:
        return list(pool.map(lambda file: call(desk.agent, "GET", file), files))


def one_ticket_at_once(desk):
    """An agent saves all 100 files of a ticket, each with addresses and tokens of its own."""
    ticket, line = desk.open_ticket(), b"09:00 10.%d.%d.%d GET /orders?token=%032x took 12 ms\n"
    logs = [
        b"".join(line % (number, n >> 8, n & 255, number << 16 | n) for n in range(3400))
        for number in range(100)
    ]
    copies = download_at_once(desk, [desk.attach(ticket, log) for log in logs])
    assert len(set(re.findall(rb"\[IP-\d+\]", b"".join(copies)))) == 100 * 3400


def many_tickets_at_once(desk):
    """Each of these copies fits in the server's memory, but they don't all fit together."""
    files, first, second = [], different_secrets(0), different_secrets(1)
    for _ in range(16):
        ticket = desk.open_ticket()
        files.append(desk.attach(ticket, first))
        desk.attach(ticket, second)
    assert len(set(download_at_once(desk, files))) == 1


def stored_size():
    """Leaves out the room that the store keeps in reserve."""
    files = [it for it in Path("data").rglob("*") if it.is_file() and "room" not in it.parts]
    return sum(it.stat().st_size for it in files)


def overlapping_secrets(desk):
    """However its values overlap, a file takes disk in proportion to what its quota counts."""
    for kinds in [1, 2, 3, 6, 9]:
        file = overlapping(kinds, 36_000)
        ticket, before = desk.open_ticket(), stored_size()
        desk.attach(ticket, file + b"\npin=hunter22")
        assert stored_size() - before < 8 * len(file), (kinds, stored_size() - before, len(file))
        assert b"hunter22" not in call(desk.agent, "GET", desk.attach(ticket, b"tried hunter22"))


def most_overlap(desk):
    """A full ticket of the most overlap that's allowed is served, and more is refused."""
    heaviest = seconds_for_copy(desk, [different_secrets(number) for number in range(4)])
    allowed = overlapping(9, LARGEST // 50)[:LARGEST]
    files = [allowed.replace(b"000000", b"%06d" % number) for number in range(4)]
    assert seconds_for_copy(desk, files) < 2 * heaviest

    short = b"".join(b'"pw=%05x\\/\x1b[m&b c\\n"\n' % n for n in range(LARGEST // 22))
    for file in [overlapping(12, 36_000), overlapping(24, 36_000), short]:
        call(desk.employee, "POST", f"{desk.open_ticket()}/attachments?name=a", file, 422)


def many_removals_at_once(desk):
    """These last scans don't all fit in memory. Each saves less than twice its file."""
    file = overlapping(9, LARGEST // 50)[:LARGEST]
    files = [desk.attach(desk.open_ticket(), file) for _ in range(80)]
    before = stored_size()
    with ThreadPoolExecutor(len(files)) as pool:
        list(pool.map(lambda it: call(desk.officer, "DELETE", it, status=204), files))
    assert stored_size() - before < 2 * len(files) * LARGEST


def settings(secrets):
    return b"".join(b"pw=%s\n" % secret for secret in secrets)


def seconds_for_copy(desk, files):
    """Times the copy of the last file of a new ticket."""
    ticket = desk.open_ticket()
    last = [desk.attach(ticket, file) for file in files][-1]
    started = time.monotonic()
    call(desk.agent, "GET", last)
    return time.monotonic() - started


def similar_secrets(desk):
    """Whatever its secrets share with each other or a file, a ticket is about as fast as any."""
    heaviest = seconds_for_copy(desk, [different_secrets(number) for number in range(4)])
    a, block = b"a", random.Random(1).randbytes(2040).hex().encode()
    families = {
        "nested": [settings(a * size for size in range(6, 2049))],
        "nested, with one after": [settings(a * size for size in range(6, 2049)), b"pw=aaaaaab"],
        "branching": [settings(a * size + b"b" for size in range(6, 2048))],
        "long": [settings(a * 2040 + b"%d%04x" % (k, n) for n in range(4000)) for k in range(3)],
        "sliding": [settings((block * 2)[n : n + 2048 - k] for n in range(4080)) for k in range(3)],
    }
    for name, files in families.items():
        for unit in [block] if name == "sliding" else [a, a * 50 + b"b", a * 1500 + b"b"]:
            log = (unit * (LARGEST // len(unit) + 1))[:LARGEST]
            seconds = seconds_for_copy(desk, files + [log])
            assert seconds < 2 * heaviest, (name, len(unit), seconds, heaviest)


def nested(opener, closer):
    count = LARGEST // len(opener + closer)
    return opener * count + closer * count


def repetitive_files(desk):
    """More files that would outlast the time limit if a scanner took quadratic time."""
    units = [
        b'pwd="a"b ', b"'pwd=a ", b"; pwd=a ", b'"pwd":["a",', b"a pwd=[a ", b"#pwd:\n",
        b"pwd:#\n#\n", b"pwd:&\n ", b'<a key="pwd"', b'a key="pwd', b"pwd</key><value>",
        b"<pwd><value><![CDATA[", b"a://b:?", "ß".encode(), b"\x1b[m", b"1\x1b[Km", b'pw="\x1b[m',
        b'"\\u001b[m",', b"pw:a=", b'pw:a="', b"pw:a<b, ", b";a_b pw a", b"login a ", b"('pw', ",
        b'"--pw",', b'"--pw", # ', b'"--pw",/*', b"[--pw,a", b"- --pw\n- a\n", b"- ", b"-pw\\\n",
        b'"name":"a" # ', b",name:a", b",name:a ", b'"value":{', b'{"name":"pw","value":',
        b'"value":1,', b'"name":"', b"name: pw\nvalue: a\n", b"<a>", b"</a>", b'<a b="', b"<a b ",
        b"{name:[", b"name:\n#\n", b";pw={[",
        b"<!--", b"<!---->", b"<name>pw</name><value>a", b"<a key='pw'>a", b"Private-Lines: 1",
        b"---- BEGIN SSH2 ", b";pw={", b";pw={a}&amp", b";pw=&quot;a", b";pw=a&lt", b"pw=a&b;",
    ]
    files = [unit * (LARGEST // len(unit)) for unit in units]
    files += [nested(b"<name>pw</name><value>a", b"</value>"), nested(b"<a key='pw'>a", b"</a>")]
    files += [nested(b'{"name":"pw","value":', b"}"), nested(b"<name>a", b"</name><value/>")]
    for line in [b"- --pw\n@- a\n", b"name: pw\n@value:\n"]:
        files.append(b"".join((b"@" + line).replace(b"@", b" " * n) for n in range(2800)))
    for file in files:
        ticket = desk.open_ticket()
        call(desk.agent, "GET", desk.attach(ticket, file))


checks = [
    most_values, heaviest_ticket, heaviest_releases, repeated_release, one_ticket_at_once,
    many_tickets_at_once, overlapping_secrets, most_overlap, many_removals_at_once, similar_secrets,
    repetitive_files,
]
for check in checks:
    if sys.argv[1:] and check.__name__ not in sys.argv[1:]:
        continue
    with tempfile.TemporaryDirectory() as folder:
        os.chdir(folder)
        with Desk(STET_MEMORY="3G") as desk:
            check(desk)
            print(f"{check.__name__} passed")
