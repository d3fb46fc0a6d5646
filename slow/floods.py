#!/usr/bin/env python3
"""Floods the built server over real sockets, and waits out its limits. This takes 90 seconds.

The gate doesn't run it. After `stet build`, run it in an empty folder, with PROGRAM set to the
path of tmp/main and PORT to a free port.
"""
import concurrent.futures
import os
import pathlib
import re
import socket
import struct
import sys
import threading
import time

sys.path.insert(0, str(pathlib.Path(__file__).parent.parent / "test"))
from harness import LONG_REMARK, Client, server

PORT = int(os.environ["PORT"])


def join(court, name):
    client = Client(PORT)
    client.socket.settimeout(90)
    client.ask(f"join {court} {name}", "A game takes", "Type `start`")
    return client


def hang_up_behind_backlog(court, count):
    ann, bob = join(court, "Ann"), join(court, "Bob")
    started = time.monotonic()
    bob.send("\n" * count)
    bob.hang_up()
    ann.ask("", "Judge Bob has left.")
    assert time.monotonic() - started < 70
    join(court, "Bob")


def stay_behind_backlog(court, line):
    bob = join(court, "Bob")
    started = time.monotonic()
    threading.Thread(target=bob.send, args=[line * 1000 + "bench"]).start()
    assert bob.lines.read() == "That's too many lines at once. Good day.\n"
    assert 60 <= time.monotonic() - started < 70


def finish_sending_early(court):
    ann = Client(PORT)
    ann.send(f"join {court} Ann" + "\nbench" * 300)
    ann.socket.shutdown(socket.SHUT_WR)
    assert ann.lines.read().count("\nOn the bench: Ann.") == 300


def reset_behind_short_backlog(court):
    ann, bob = join(court, "Ann"), join(court, "Bob")
    bob.send("\n" * 100 + "say last words")
    time.sleep(1)
    bob.socket.setsockopt(socket.SOL_SOCKET, socket.SO_LINGER, struct.pack("ii", 1, 0))
    bob.hang_up()
    assert "Bob says: last words\n" in ann.ask("", "Judge Bob has left.")


def wait_for_each_answer(court):
    ann = join(court, "Ann")
    for _ in range(750):
        assert ann.ask("bench", "\n") == "On the bench: Ann.\n"


def start_game(court):
    """Returns the judges in the order of their turns, and the line that resumes the first's seat."""
    judges, tickets = {name: Client(PORT) for name in ["Ann", "Bob", "Cy"]}, {}
    for name, judge in judges.items():
        tickets[name] = re.search("type `(.*)`", judge.ask(f"join {court} {name}", "joins"))[1]
    order = re.search(r"order: (.*)\.", judge.ask("start", "All rise"))[1].split(", ")
    return [judges[name] for name in order], tickets[order[0]]


def flood_by_resuming(ticket, times, remarks):
    """Returns the connection that's left in the seat."""
    for _ in range(times):
        rival = Client(PORT)
        rival.ask(f"{ticket}\n{LONG_REMARK * remarks}clients", "Pick a case")
        rival.ask("", "Your secret clients")
    return rival


def rule_before_slow_reader(court, times, remarks):
    (rival, reader, _), ticket = start_game(court)
    if times:
        rival = flood_by_resuming(ticket, times, remarks)
    else:
        for _ in range(20):
            rival.ask(f"{LONG_REMARK * remarks}bench", "Standing wins")
    rival.send("rule a plaintiff")
    heard = reader.ask("", "Your turn")
    assert " finds for " in heard and len(heard) <= 15 * 2000, len(heard)


def flood_paused_reader(court):
    (_, reader, _), ticket = start_game(court)
    rival = flood_by_resuming(ticket, 200, 45)
    time.sleep(75)
    assert "On the bench: Ann, Bob, Cy.\n" in reader.ask("bench", "Standing wins").split("noisy")[-1]
    rival.hang_up()


CASES = [
    (rule_before_slow_reader, 20, 45),
    (rule_before_slow_reader, 3000, 0),
    (rule_before_slow_reader, 0, 45),
    (flood_paused_reader,),
    (hang_up_behind_backlog, 5000),
    (hang_up_behind_backlog, 50_000),
    (stay_behind_backlog, "\n"),
    (stay_behind_backlog, " " * 511 + "\n"),  # Too much for the server to read in one go.
    (finish_sending_early,),
    (reset_behind_short_backlog,),
    (wait_for_each_answer,),
]

with server(PORT, memory="1G"), concurrent.futures.ThreadPoolExecutor(len(CASES)) as pool:
    runs = [pool.submit(case, f"court{n}", *rest) for n, (case, *rest) in enumerate(CASES)]
    for run in runs:
        run.result()
