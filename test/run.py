#!/usr/bin/env python3
"""Plays whole games on the built server, many at once, with the largest benches and names.

A referee that's written from the rules checks all that the players are told. It finds
contradictions by trying every possible case. The test runner sets PROGRAM and PORT.
"""
import collections
import concurrent.futures
import dataclasses
import functools
import itertools
import os
import random
import re
import socket
import subprocess

PORT = int(os.environ["PORT"])
GAMES = 60

# A case's facts are a pair of sets. Side 0 is the plaintiff, and side 1 is the defendant.
FACTS = [
    ["dead of night", "fair warning", "ruined marrow"],
    ["ancient custom", "provocation", "apology cake"],
]


def subsets(items):
    return [frozenset(some) for size in range(4) for some in itertools.combinations(items, size)]


@functools.cache
def cases_bound(facts, side):
    every_case = itertools.product(subsets(FACTS[0]), subsets(FACTS[1]))
    return {
        case
        for case in every_case
        if case[side] >= facts[side] and case[1 - side] <= facts[1 - side]
    }


@dataclasses.dataclass
class Ruling:
    facts: tuple
    side: int
    winner: str
    stands: bool = True
    displaced: tuple = ()


class Referee:
    def __init__(self):
        self.rulings = {}

    def against(self, facts, side):
        return [
            number
            for number, ruling in self.rulings.items()
            if ruling.stands
            and ruling.side != side
            and cases_bound(ruling.facts, ruling.side) & cases_bound(facts, side)
        ]

    def enter(self, new):
        """Returns the numbers of the rulings that are revived."""
        fallen = self.against(new.facts, new.side)
        new.displaced = tuple(fallen)
        self.rulings[len(self.rulings) + 1] = new
        for number in fallen:
            self.rulings[number].stands = False
        revived = []
        for number in sorted({each for one in fallen for each in self.rulings[one].displaced}):
            ruling = self.rulings[number]
            if not ruling.stands and not self.against(ruling.facts, ruling.side):
                ruling.stands = True
                revived.append(number)
        return revived

    def displacers(self, number):
        return [by for by, ruling in self.rulings.items() if number in ruling.displaced]

    def points(self, clients):
        return sum(each.stands and each.winner in clients for each in self.rulings.values())


class Player:
    def __init__(self, name):
        self.name = name
        self.reputation = 2
        self.socket = socket.create_connection(("127.0.0.1", PORT), timeout=30)
        self.lines = self.socket.makefile(encoding="utf-8")

    def send(self, line):
        self.socket.sendall(line.encode() + b"\n")

    def read_through(self, *words):
        """Returns what arrives, to the end of the first line that has one of the words."""
        text = ""
        for line in self.lines:
            text += line
            if any(word in line for word in words):
                return text
        raise AssertionError(f"the server hung up before {words}, after: {text}")


def cited(label, text):
    return [int(number) for number in re.findall(rf"{label}\s*#(\d+)", text)]


def read_docket(judge, referee):
    """Returns each case's letter, parties and facts, and checks what's said to bind it."""
    text = judge.read_through("Pick a case")
    pattern = r"([ABC])\. .*\n +for (\w+): +(.*)\n +for (\w+): +(.*)\n +(.*)"
    docket = []
    for letter, plaintiff, pro, defendant, con, note in re.findall(pattern, text.split("===")[-1]):
        parties = (plaintiff, defendant)
        facts = (frozenset(pro.split(" + ")), frozenset(con.split(" + ")))
        for side in (0, 1):
            is_bound = note.startswith(f"BOUND for {parties[side]} ")
            assert (cited("", note) if is_bound else []) == referee.against(facts, 1 - side), text
        docket.append((letter, parties, facts))
    assert f"Judge {judge.name}, reputation {judge.reputation} ===" in text, text
    return docket


def take_turn(judge, referee, dice, seen):
    letter, parties, facts = dice.choice(read_docket(judge, referee))
    side, verb = dice.randrange(2), "rule"
    against = referee.against(facts, side)
    if against:
        can_pay = len(against) <= judge.reputation
        judge.send(f"{'rule' if can_pay else 'overturn'} {letter} {parties[side]}")
        assert cited("Standing:", judge.read_through("Overturning costs")) == against
        seen["refusals"] += 1
        if can_pay:
            verb = "overturn"
        else:
            side, against = 1 - side, []

    judge.reputation += bool(referee.against(facts, 1 - side)) - len(against)
    revived = referee.enter(Ruling(facts, side, parties[side]))
    judge.send(f"{verb} {letter} {parties[side]}")
    verdict = judge.read_through("===")
    assert cited("Entered:", verdict) == [len(referee.rulings)], verdict
    assert cited("Overturned:", verdict) == against, verdict
    assert cited("Revived:", verdict) == revived, verdict
    seen.update(overturned=len(against), revived=len(revived))


def play(number):
    players = {name: Player(name) for name in [f"judge{seat:011}" for seat in range(3 + number % 3)]}
    for player in players.values():
        player.send(f"join court{number:011} {player.name}")
        player.read_through(f"Judge {player.name} joins")
    player.send("start")
    for player in players.values():
        briefing = player.read_through("secret clients")
        player.clients = re.search(r"clients are (\w+) and (\w+)", briefing).groups()
    order = [players[name] for name in re.search(r"this order: (.*)\.", briefing)[1].split(", ")]

    referee, dice, seen = Referee(), random.Random(number), collections.Counter()
    for judge in order * 6:
        take_turn(judge, referee, dice, seen)

    scores = judge.read_through("play again")
    results = {each.name: (referee.points(each.clients), each.reputation) for each in order}
    for name, (points, reputation) in results.items():
        first, second = players[name].clients
        line = rf"Judge {name}: {points} points? from {first} .* {second} .*, reputation {reputation}\n"
        assert re.search(line, scores), scores
        assert (name in scores.splitlines()[-2]) == (results[name] == max(results.values())), scores

    judge.send("record\nbench")
    record = judge.read_through("Standing wins")
    entries = re.findall(r"#(\d+) .*\n +won by (\w+) .*; (?:stands|OVERTURNED by (.+))", record)
    assert [(int(n), winner, cited("", by)) for n, winner, by in entries] == [
        (n, ruling.winner, [] if ruling.stands else referee.displacers(n))
        for n, ruling in referee.rulings.items()
    ], record
    return seen, (tuple(each.name for each in order), tuple(each.clients for each in order))


server = subprocess.Popen(
    [os.environ["PROGRAM"], "--listen", f"127.0.0.1:{PORT}"], stdout=subprocess.PIPE
)
try:
    assert server.stdout.readline().startswith(b"listening on")
    with concurrent.futures.ThreadPoolExecutor(GAMES) as pool:
        counts, deals = zip(*pool.map(play, range(GAMES)))
    seen = sum(counts, collections.Counter())
    print(dict(seen))
    assert seen["refusals"] and seen["overturned"] and seen["revived"]

    # Five judges have 120 orders and 113,400 deals of clients, so few of their 20 games should match.
    orders, clients = zip(*(deal for deal in deals if len(deal[0]) == 5))
    assert len(set(orders)) >= 8 and len(set(clients)) >= 16, deals
    server.terminate()
    assert server.wait(10) == 0
finally:
    server.kill()
