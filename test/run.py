#!/usr/bin/env python3
"""Plays whole games on the built server, many at once, with the largest benches and names.

A referee that's written from the rules checks all that the players are told. It finds
contradictions by trying every possible case. The test runner sets PROGRAM and PORT.
"""
import collections
import concurrent.futures
import copy
import dataclasses
import functools
import itertools
import os
import random
import re

from harness import Client, server

PORT = int(os.environ["PORT"])
GAMES = 60

# A case's facts are a pair of sets. Side 0 is the plaintiff, and side 1 is the defendant.
FACTS = [
    ["dead of night", "fair warning", "ruined marrow"],
    ["ancient custom", "provocation", "apology cake"],
]


def subsets(items):
    return [frozenset(some) for size in range(4) for some in itertools.combinations(items, size)]


@functools.cache
def cases_bound(facts, side):
    every_case = itertools.product(subsets(FACTS[0]), subsets(FACTS[1]))
    return {
        case
        for case in every_case
        if case[side] >= facts[side] and case[1 - side] <= facts[1 - side]
    }


@dataclasses.dataclass
class Ruling:
    facts: tuple
    side: int
    winner: str
    stands: bool = True
    displaced: tuple = ()


class Referee:
    def __init__(self):
        self.rulings = {}

    def against(self, facts, side):
        return [
            number
            for number, ruling in self.rulings.items()
            if ruling.stands
            and ruling.side != side
            and cases_bound(ruling.facts, ruling.side) & cases_bound(facts, side)
        ]

    def enter(self, new):
        """Returns the numbers of the rulings that are revived."""
        fallen = self.against(new.facts, new.side)
        new.displaced = tuple(fallen)
        self.rulings[len(self.rulings) + 1] = new
        for number in fallen:
            self.rulings[number].stands = False
        revived = []
        for number in sorted({each for one in fallen for each in self.rulings[one].displaced}):
            ruling = self.rulings[number]
            if not ruling.stands and not self.against(ruling.facts, ruling.side):
                ruling.stands = True
                revived.append(number)
        return revived

    def displacers(self, number):
        return [by for by, ruling in self.rulings.items() if number in ruling.displaced]

    def points(self, clients):
        return sum(each.stands and each.winner in clients for each in self.rulings.values())


class Player(Client):
    def __init__(self, name):
        super().__init__(PORT, poor_link=False)
        self.name = name
        self.reputation = 2


def cited(label, text):
    return [int(number) for number in re.findall(rf"{label}\s*#(\d+)", text)]


def cases_on_docket(text):
    """Yields each case's letter, parties and facts, and its note of what binds it."""
    pattern = r"([ABC])\. .*\n +for (\w+): +(.*)\n +for (\w+): +(.*)\n +(.*)"
    for letter, plaintiff, pro, defendant, con, note in re.findall(pattern, text):
        facts = (frozenset(pro.split(" + ")), frozenset(con.split(" + ")))
        yield letter, (plaintiff, defendant), facts, note


def checked_cases(text, referee):
    """Returns each case's letter, parties and facts, and checks what's said to bind it."""
    docket = []
    for letter, parties, facts, note in cases_on_docket(text):
        for side in (0, 1):
            is_bound = note.startswith(f"BOUND for {parties[side]} ")
            assert (cited("", note) if is_bound else []) == referee.against(facts, 1 - side), text
        docket.append((letter, parties, facts))
    return docket


def read_docket(judge, referee):
    text = judge.read_through("Pick a case")
    assert f"Judge {judge.name}, reputation {judge.reputation} ===" in text, text
    return checked_cases(text.split("===")[-1], referee)


def ponder(judge, order, referee, docket, case, side):
    """Checks the answer to one pondering, and returns its verdict, or None if it's refused."""
    letter, parties, facts = case
    against = referee.against(facts, side)
    judge.send(f"ponder {letter} {parties[side]}")
    answer = judge.read_through("Nothing has been entered", "Overturning costs")
    if len(against) > judge.reputation:
        assert answer.startswith("Refused: ") and cited("Standing:", answer) == against, answer
        return None

    lines = answer.splitlines(keepends=True)[:-1]
    assert all(line.startswith("? ") and line[2:].strip() for line in lines), answer
    verdict, rest = "".join(line[2:] for line in lines).split("Reputation: ")
    reputations, wins, heading, cases = rest.split("\n", 3)

    after = copy.deepcopy(referee)
    assert cited("Revived:", verdict) == after.enter(Ruling(facts, side, parties[side])), answer
    assert cited("Overturned:", verdict) == against, answer
    change = bool(referee.against(facts, 1 - side)) - len(against)
    expected = [f"{each.name} {each.reputation + change * (each is judge)}" for each in order]
    assert reputations == ", ".join(expected) + ".", answer
    cast = sorted(client for each in order for client in each.clients)
    expected = [f"{villager} {after.points([villager])}" for villager in cast]
    assert wins == f"Standing wins: {', '.join(expected)}.", answer

    heard, total = len(after.rulings), 6 * len(order)
    if heard == total:
        assert heading == "That would end the game. The clients and scores stay secret until then."
    else:
        sitting = order[heard % len(order)]
        turn = f"Turn {heard + 1} of {total}: Judge {sitting.name}, reputation {sitting.reputation}"
        assert heading == f"=== {turn} ===", answer
    others = [each for each in docket if each != case]
    assert checked_cases(cases, after) == others and cases.count("\n") == 4 * len(others), answer
    return verdict


def take_turn(judge, order, referee, dice, seen):
    docket = read_docket(judge, referee)
    pondered = {
        (case, side): ponder(judge, order, referee, docket, case, side)
        for case, side in itertools.product(docket, (0, 1))
    }
    letter, parties, facts = case = dice.choice(docket)
    side, verb = dice.randrange(2), "rule"
    against = referee.against(facts, side)
    if against:
        can_pay = len(against) <= judge.reputation
        judge.send(f"{'rule' if can_pay else 'overturn'} {letter} {parties[side]}")
        assert cited("Standing:", judge.read_through("Overturning costs")) == against
        seen["refusals"] += 1
        if can_pay:
            verb = "overturn"
        else:
            side, against = 1 - side, []

    judge.reputation += bool(referee.against(facts, 1 - side)) - len(against)
    revived = referee.enter(Ruling(facts, side, parties[side]))
    judge.send(f"{verb} {letter} {parties[side]}")
    verdict = judge.read_through("===")
    assert cited("Entered:", verdict) == [len(referee.rulings)], verdict
    assert cited("Overturned:", verdict) == against, verdict
    assert cited("Revived:", verdict) == revived, verdict
    assert verdict.startswith(f"\n{pondered[case, side]}\n==="), verdict
    seen.update(overturned=len(against), revived=len(revived))


def play(number):
    players = {name: Player(name) for name in [f"judge{seat:011}" for seat in range(3 + number % 3)]}
    for player in players.values():
        player.send(f"join court{number:011} {player.name}")
        player.read_through(f"Judge {player.name} joins")
    player.send("start")
    for player in players.values():
        briefing = player.read_through("secret clients")
        player.clients = re.search(r"clients are (\w+) and (\w+)", briefing).groups()
    order = [players[name] for name in re.search(r"this order: (.*)\.", briefing)[1].split(", ")]

    referee, dice, seen = Referee(), random.Random(number), collections.Counter()
    for judge in order * 6:
        take_turn(judge, order, referee, dice, seen)

    scores = judge.read_through("play again")
    results = {each.name: (referee.points(each.clients), each.reputation) for each in order}
    for name, (points, reputation) in results.items():
        first, second = players[name].clients
        line = rf"Judge {name}: {points} points? from {first} .* {second} .*, reputation {reputation}\n"
        assert re.search(line, scores), scores
        assert (name in scores.splitlines()[-2]) == (results[name] == max(results.values())), scores

    judge.send("record\nbench")
    record = judge.read_through("Standing wins")
    entries = re.findall(r"#(\d+) .*\n +won by (\w+) .*; (?:stands|OVERTURNED by (.+))", record)
    assert [(int(n), winner, cited("", by)) for n, winner, by in entries] == [
        (n, ruling.winner, [] if ruling.stands else referee.displacers(n))
        for n, ruling in referee.rulings.items()
    ], record
    return seen, (tuple(each.name for each in order), tuple(each.clients for each in order))


def verdicts_in(text):
    """Yields each verdict's judge, case and winning side. The clerk's judge is empty."""
    pattern = r"(?m)^(?:Judge (\w+)|The clerk.*) finds for (\w+).*\n.* (\w+) v\. (\w+): (.*)"
    for judge, winner, *parties, reason in re.findall(pattern, text):
        side = parties.index(winner)
        facts = [frozenset(part.split(" + ")) for part in reason.split(" outweighs ")]
        yield judge, (tuple(parties), (facts[side], facts[1 - side])), side


@dataclasses.dataclass
class Magistrate:
    is_bold: bool
    clients: tuple
    rivals: int
    reputation: int = 2

    def weigh(self, referee, case, side):
        """Returns the lead and reputation that a ruling leaves, or () if it can't be made."""
        parties, facts = case
        cost = len(referee.against(facts, side))
        if cost > (self.reputation if self.is_bold else 0):
            return ()
        after = copy.deepcopy(referee)
        after.enter(Ruling(facts, side, parties[side]))
        wins = [each.winner for each in after.rulings.values() if each.stands]
        lead = sum(self.rivals if winner in self.clients else -1 for winner in wins)
        return lead, self.reputation - cost + bool(referee.against(facts, 1 - side))


def explains(queue, turns, next_docket):
    """Whether the turns would have gone as they did if the cases had come in this order."""
    for judge, case, side, worth in turns:
        options = list(itertools.product(queue[:3] if judge else queue[:1], (0, 1)))
        if (case, side) not in ([max(options, key=worth.get)] if worth else options):
            return False
        queue.remove(case)
    return queue == next_docket


def check_magistrates(replies, magistrates, seen):
    """No docket is shown on a magistrate's turn, so this tries each that it could have had."""
    referee, docket = Referee(), []
    for reply in replies:
        verdicts, turns = list(verdicts_in(reply)), []
        next_docket = [(parties, facts) for _, parties, facts, _ in cases_on_docket(reply)]
        cases = [case for _, case, _ in verdicts] + next_docket
        for judge, case, side in verdicts:
            worth = {}
            if magistrate := magistrates.get(judge):
                for option in itertools.product(cases, (0, 1)):
                    worth[option] = magistrate.weigh(referee, *option)
                _, magistrate.reputation = worth[case, side]
                seen["overturned by magistrates"] += len(referee.against(case[1], side))
            referee.enter(Ruling(case[1], side, case[0][side]))
            turns.append((judge, case, side, worth))
        arrivals = (collections.Counter(cases) - collections.Counter(docket)).elements()
        orders = itertools.permutations(arrivals)
        assert any(explains(docket + list(order), turns, next_docket) for order in orders), replies
        docket = next_docket
    return referee


def play_with_magistrates(number):
    """Ann plays to the end. In every other game Bob starts too, and leaves at once."""
    dice, seen = random.Random(number), collections.Counter()
    size, has_bob = 3 + number % 3, number % 2
    tempers = {f"magistrate{n:06}": dice.choice(["bold", "timid"]) for n in range(size - 1 - has_bob)}
    ann = Player("Ann")
    ann.send(f"join annex{number} Ann")
    for name, temper in tempers.items():
        ann.send(f"appoint {name} {temper}")
        ann.read_through(f"Judge {name} is appointed")
    if has_bob:
        bob = Player("Bob")
        bob.send(f"join annex{number} Bob\nstart\nleave")
        bob.read_through("You have left")
    else:
        ann.send("start")

    heard = ""
    while "play again" not in heard:
        first, second = dice.sample(["plaintiff", "defendant"], 2)
        ann.send(f"overturn A {first}\nrule A {second}\nsay done")
        heard += ann.read_through("says: done")

    pattern = r"Judge (\w+): (\d+) points? from (\w+) .* and (\w+) .*, reputation (\d+)"
    scores = {
        name: (int(points), tuple(clients), int(reputation))
        for name, points, *clients, reputation in re.findall(pattern, heard)
    }
    magistrates = {
        name: Magistrate(temper == "bold", clients=scores[name][1], rivals=size - 1)
        for name, temper in tempers.items()
    }

    # Each reply ends with a docket, or with the scores.
    replies = re.findall(r"(?s).*?\n=== .*?(?:\n\n|$)", heard)
    referee = check_magistrates(replies, magistrates, seen)
    assert len(scores) == size and len(referee.rulings) == 6 * size, heard
    for name, each in magistrates.items():
        assert heard.count(f"\nJudge {name} finds") == 6, heard
        assert scores[name] == (referee.points(each.clients), each.clients, each.reputation), heard
    return seen


with server(PORT):
    with concurrent.futures.ThreadPoolExecutor(GAMES) as pool:
        counts, deals = zip(*pool.map(play, range(GAMES)))
        counts += tuple(pool.map(play_with_magistrates, range(GAMES)))
    seen = sum(counts, collections.Counter())
    print(dict(seen))
    assert seen["refusals"] and seen["overturned"] and seen["revived"]
    assert seen["overturned by magistrates"]

    # Five judges have 120 orders and 113,400 deals of clients, so few of their 20 games should match.
    orders, clients = zip(*(deal for deal in deals if len(deal[0]) == 5))
    assert len(set(orders)) >= 8 and len(set(clients)) >= 16, deals
