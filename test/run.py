#!/usr/bin/env python3
"""Runs the built server, whose path is in PROGRAM, on PORT: a race of real clients, a kill, and the
largest journal, session and list of offers. The argument "largest" makes every statement as long
as it can be."""
import os
import random
import re
import socket
import subprocess
import sys
import tempfile
import threading
import time
from concurrent.futures import ThreadPoolExecutor

PORT = int(os.environ["PORT"])
LIBRARIES = [f"library-{number}" for number in range(200)]
GIVER, PARTNER = "g" * 64, "h" * 64  # the longest names
DAILY = "v9900-9949x999,v9950x50"  # the longest pattern


def token(name):
    return f"the-secret-token-of-{name}"


def start(folder):
    members = LIBRARIES + [GIVER, PARTNER, "consortium"]
    tokens = ",".join(f"{name}:{token(name)}" for name in members)
    server = subprocess.Popen(
        [os.environ["PROGRAM"], "--listen", f"127.0.0.1:{PORT}", "--data", folder],
        env={**os.environ, "TOKENS": tokens},
        stdout=subprocess.PIPE,
    )
    assert server.stdout.readline().startswith(b"listening"), "the server didn't start"
    return server


class Client:
    def __init__(self, name):
        self.stream = socket.create_connection(("127.0.0.1", PORT), timeout=300).makefile("rw")
        self.ok(f"LOGIN {token(name)}")

    def ask(self, request):
        """Returns the reply's first line, and the lines of a listing."""
        self.stream.write(request + "\n")
        self.stream.flush()
        head = self.stream.readline().rstrip("\n")
        count = int(head.split()[1]) if head.startswith("LIST") else 0
        return head, [self.stream.readline().rstrip("\n") for _ in range(count)]

    def ok(self, request):
        head, _ = self.ask(request)
        assert head.startswith("OK"), (request[:80], head)
        return head[3:]

    def timed(self, request):
        began = time.monotonic()
        reply = self.ask(request)
        print(f"{time.monotonic() - began:6.2f} s  {request[:40]}", flush=True)
        return reply

    def pages(self, request):
        lines, number, head = [], 0, "more"
        while head.endswith("more"):
            number += 1
            head, page = self.ask(f"{request} {number}")
            assert head.startswith("LIST"), head
            lines += page
        return lines


def bound_volumes(statement):
    """Reads a statement of whole bound volumes, without the server's help."""
    volumes = set()
    for entry in statement.split(",") if statement != "none" else []:
        first, last = re.fullmatch(r"\[v(\d+)\](?:-\[v(\d+)\])?", entry).groups()
        volumes.update(range(int(first), int(last or first) + 1))
    return volumes


def race():
    """Twenty libraries try to discard a whole run at once. Returns what each says it has left."""
    libraries = LIBRARIES[:20]
    office = Client("consortium")
    office.ok("PATTERN mind v1-60x4")
    office.ok("KEEP mind 3")
    for name in libraries:
        office.ok(f"HOLD {name} mind [v1]-[v60]")
    together = threading.Barrier(len(libraries), timeout=120)

    def discard(name):
        client, held = Client(name), set(range(1, 61))
        order = random.Random(name).sample(range(1, 61), 60)
        for batch in range(0, 60, 5):
            client.ok(f"PROPOSE {name} mind " + ",".join(f"v{v}" for v in order[batch : batch + 5]))
            together.wait()
            head = "ERR stale"
            while head.startswith("ERR stale"):
                client.ok("REVIEW")
                for_the_bin = client.pages("PAGE go") + client.pages("PAGE fill")
                head, lines = client.ask("COMMIT")
            assert head == "LIST 1", head
            for line in for_the_bin:
                held -= bound_volumes(line.split()[2])
            assert bound_volumes(lines[0].split()[2]) == held
        return held

    with ThreadPoolExecutor(len(libraries)) as pool:
        left = dict(zip(libraries, pool.map(discard, libraries)))
    for volume in range(1, 61):
        assert sum(volume in held for held in left.values()) == 3, volume
    return left


def daily_issues():
    return [f"v{v}:{n}" for v in range(9900, 9951) for n in range(1, 1000)][:50_000]


def longest_statement():
    """Binds each issue by itself."""
    return ",".join(f"[{issue}]" for issue in daily_issues())


def largest(journal_count, long_statements):
    """Withdraws journals of 50,000 issues that 200 libraries hold. The first `long_statements` of
    those have the longest statement that there can be."""
    office = Client("consortium")
    longest, timed = longest_statement(), office.timed
    journals = [f"daily-{number}" for number in range(journal_count)]
    for journal in journals:
        assert office.ok(f"PATTERN {journal} {DAILY}") == "50000"
        office.ok(f"KEEP {journal} 2")
        for number, name in enumerate(LIBRARIES):
            held = longest if number < long_statements else "v9900-9950"
            assert office.ok(f"HOLD {name} {journal} {held}") == held
        assert timed(f"PROPOSE library-0 {journal} all")[0] == "OK 50000"

    assert timed(f"PATTERN daily-0 {DAILY}")[0] == "OK 50000"
    assert timed(f"HOLD library-0 daily-0 {longest}")[0] == f"OK {longest}"
    assert timed("EXPAND library-0 daily-0 500")[1][-1] == "[v9950:50] v9950:50"
    assert len(timed("JOURNAL daily-0")[0].split()) == 203
    assert timed("REVIEW")[0] == f"OK go {50_000 * journal_count} stay 0 fill 0"
    assert len(set(office.pages("PAGE go"))) == 50_000 * journal_count
    assert timed("COMMIT")[1] == [f"library-0 {journal} none" for journal in journals]

    # Losing every other issue makes the longest record of losses.
    alternate = ",".join(longest.split(",")[::2])
    assert timed(f"CORRECT library-1 daily-0 {alternate}")[0] == f"OK {alternate}"
    assert timed(f"HOLD library-1 daily-0 {longest}")[0] == "ERR lost v9900:2 was lost"
    assert timed(f"CORRECT library-1 daily-0 {longest}")[0] == "ERR lost v9900:2 was lost"
    lost = ",".join(daily_issues()[1::2])
    assert timed("STATEMENT library-1 daily-0 lost")[0] == f"OK {lost}"
    assert timed("STATEMENT library-0 daily-0 withdrawn")[0] == "OK v9900-9950"
    assert timed(f"CORRECT library-1 daily-0 {longest} restoring {lost}")[0] == f"OK {longest}"
    assert timed(f"CORRECT library-1 daily-0 {alternate}")[0] == f"OK {alternate}"
    assert timed("FORGET library-1 daily-0 lost")[0] == "OK"
    assert timed(f"HOLD library-1 daily-0 {longest}")[0] == f"OK {longest}"


def widest():
    """Runs a session of 1,000 proposals, in which each of 200 libraries gives up five journals."""
    office = Client("consortium")
    journals = [f"{number}-{'x' * 62}" for number in range(5)]
    for journal in journals:
        office.ok(f"PATTERN {journal} v1-50x4")
        office.ok(f"KEEP {journal} 3")
        for name in LIBRARIES:
            office.ok(f"HOLD {name} {journal} v1-50")
            office.ok(f"PROPOSE {name} {journal} all")

    assert office.ok("REVIEW") == "go 197000 stay 3000 fill 0"
    statements = [line.split()[2] for line in office.ask("COMMIT")[1]]
    assert statements == (["none"] * 197 + ["v1-50"] * 3) * 5


def most_offers(long_statements):
    """Commits a fill for nearly every issue that a session can have, under the longest names, and
    returns their lines. The partner holds just the first and last issue of each journal."""
    office = Client("consortium")
    journals = [f"{number}-{'y' * 62}" for number in range(4)]
    gaps, longest = daily_issues()[1:-1], longest_statement()
    for journal in journals:
        office.ok(f"PATTERN {journal} {DAILY}")
        office.ok(f"KEEP {journal} 1")
        for name in [GIVER] + LIBRARIES[:long_statements]:
            office.ok(f"HOLD {name} {journal} {longest}")
        office.ok(f"HOLD {PARTNER} {journal} v9900:1,v9950:50")
        office.ok(f"PROPOSE {GIVER} {journal} all")

    assert office.timed("REVIEW")[0] == "OK go 8 stay 0 fill 199992"
    assert office.timed("COMMIT")[1] == [f"{GIVER} {journal} none" for journal in journals]
    assert office.timed(f"PATTERN {journals[0]} {DAILY}")[0] == "OK 50000"
    return [f"{GIVER} {journal} [{gap}] {PARTNER} {gap}" for journal in journals for gap in gaps]


def answer_offers(fills):
    """Reads those offers back, and answers some."""
    office = Client("consortium")
    assert office.timed(f"OFFERS {GIVER} open 2000")[0] == "LIST 92"
    began = time.monotonic()
    listed = office.pages(f"OFFERS {PARTNER} open")
    print(f"{time.monotonic() - began:6.2f} s  every page of OFFERS", flush=True)
    assert listed == [f"{number} {fill}" for number, fill in enumerate(fills, 1)]
    assert office.timed("ACCEPT 199992")[0] == "OK"
    assert office.timed("RECEIVE 199992")[0] == "OK v9900:1,[v9950:49],v9950:50"
    for client in [office, Client(PARTNER)]:
        assert client.timed("DECLINE 1")[0] == "OK"
        assert office.timed("REOPEN 1")[0] == "OK"


def largest_piece(number):
    """Takes a binding of 24,999 combined issues through every answer, as the offer of this number."""
    office, inner = Client("consortium"), daily_issues()[1:-1]
    parts = "+".join(f"{first}/{last}" for first, last in zip(inner[::2], inner[1::2]))
    office.ok(f"PATTERN tome {DAILY}")
    office.ok("KEEP tome 1")
    office.ok("HOLD library-0 tome v9900-9950")
    office.ok(f"HOLD {PARTNER} tome v9900:1,v9950:50")
    piece = office.ok(f"HOLD {GIVER} tome [{parts}]")
    office.ok(f"PROPOSE {GIVER} tome all")
    assert office.ok("REVIEW") == "go 0 stay 0 fill 1"
    assert office.timed("COMMIT")[1] == [f"{GIVER} tome none"]
    partner, last = Client(PARTNER), inner[-1]
    office.ok("CORRECT library-0 tome v9900:1-v9950:48")
    assert partner.timed(f"DECLINE {number}")[0] == f"ERR needed {last} has fewer copies than agreed"
    office.ok(f"CORRECT {GIVER} tome {last} restoring {last}")
    refusal = f"ERR stale {GIVER} tome {last} is in the giver's statement"
    assert partner.timed(f"ACCEPT {number}")[0] == refusal
    office.ok(f"CORRECT {GIVER} tome none")
    for answer in ["DECLINE", "REOPEN", "ACCEPT"]:
        assert office.timed(f"{answer} {number}")[0] == "OK"
    assert office.timed(f"RECEIVE {number}")[0] == f"OK v9900:1,{piece},v9950:50"


with tempfile.TemporaryDirectory() as folder:
    server = start(folder)
    try:
        left = race()
        server.kill()
        server.wait()
        server = start(folder)
        reader = Client("library-0")
        for name, held in left.items():
            assert bound_volumes(reader.ok(f"STATEMENT {name} mind")) == held

        widest()
        if sys.argv[1:] == ["largest"]:
            largest(journal_count=4, long_statements=200)
            fills = most_offers(long_statements=198)
        else:
            largest(journal_count=1, long_statements=5)
            fills = most_offers(long_statements=1)
        server.kill()
        server.wait()
        server = start(folder)
        answer_offers(fills)
        largest_piece(len(fills) + 1)
        server.terminate()
        assert server.wait(30) == 0, "the server didn't stop cleanly"
    finally:
        server.kill()
