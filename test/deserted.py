#!/usr/bin/env python3
"""Fills a small server with deserted games and busy connections, in several orders and amounts.

Those who don't fit have to be told so, and the rest have to stay. The test runner sets PROGRAM and
PORT.
"""
import concurrent.futures
import contextlib
import os
import re
import time

from harness import LONG_REMARK, Client, Full, server

PORT = int(os.environ["PORT"])


def desert_game(port, number):
    """Leaves a game of five judges in its last round, and returns the line that resumes it."""
    ann = Client(port)
    appointments = "".join(f"appoint magistrate{n:06}\n" for n in range(4))
    opening = ann.ask(f"join court{number:011} Ann\n{appointments}start", "Pick a case")
    for _ in range(5):
        if "Refused" in ann.ask("overturn a plaintiff", "Pick a case", "Overturning costs"):
            ann.ask("rule a defendant", "Pick a case")
    ann.hang_up()
    return re.search(r"reconnect and type `(.*)`", opening)[1]


def seat(port, crowd, count):
    """Adds to the crowd those of `count` newcomers who aren't told that the server is full."""
    for _ in range(count):
        with contextlib.suppress(Full):
            number = len(crowd)
            crowd.append(Client(port))
            crowd[-1].ask(f"join annex{number // 5} judge{number % 5}", "joins the court")


def keep_busy(crowd):
    """Has each ask for much and read nothing, and expects them all to stay."""
    for client in crowd:
        client.send(LONG_REMARK * 60 + "rules\n" * 99 + "rules")
    time.sleep(12)
    stayed = sum(client.is_connected() for client in crowd)
    assert stayed == len(crowd), f"only {stayed} of {len(crowd)} stayed"
    for client in crowd:
        client.hang_up()
    time.sleep(1)


def desert_games(port, count):
    """Stops early if the server stays full. Returns the lines that resume the games."""
    tickets, refusals = [], 0
    while len(tickets) < count and refusals < 5:
        try:
            tickets.append(desert_game(port, len(tickets)))
            refusals = 0
        except Full:  # The last hang-up may not have been noticed yet.
            refusals += 1
            time.sleep(0.1)
    return tickets


def fill(port, early, games):
    """Seats some people, deserts games and seats more. Returns the numbers of people and games."""
    with server(port, memory="16M"):
        crowd = []
        seat(port, crowd, early)
        assert len(crowd) == early
        tickets = desert_games(port, games)
        seat(port, crowd, 40 - early)
        keep_busy(crowd)
        if tickets:
            Client(port).ask(tickets[0], "Pick a case")
        return len(crowd), len(tickets)


with concurrent.futures.ThreadPoolExecutor(5) as pool:
    runs = [
        pool.submit(fill, PORT + offset, early, games)
        for offset, (early, games) in enumerate([(0, 0), (0, 1000), (0, 500), (16, 1000), (31, 1000)])
    ]
no_games, most_games, *others = [run.result() for run in runs]
print("people and games:", no_games, most_games, *others)
# These clients needn't use all of their 256 KB, but it has to be there. A game takes over 8 KB.
assert all(256 * people + 8 * games <= 12 * 1024 for people, games in [most_games, *others])
assert no_games == (32, 0)
assert most_games[0] >= 5 and most_games[1] == 1000
