#!/usr/bin/env python3
"""Tries the built server over real sockets. The test runner sets PROGRAM and PORT."""
import os
import socket
import subprocess

PORT = int(os.environ["PORT"])


class Player:
    def __init__(self):
        self.socket = socket.create_connection(("127.0.0.1", PORT), timeout=30)
        self.lines = self.socket.makefile(encoding="utf-8")

    def send(self, line):
        self.socket.sendall(line.encode() + b"\n")

    def read_through(self, *words):
        """Returns what arrives, to the end of the first line that has one of the words."""
        text = ""
        for line in self.lines:
            text += line
            if any(word in line for word in words):
                return text
        raise AssertionError(f"the server hung up before {words}, after: {text}")


def fill_courts():
    players = [Player() for _ in range(100)]
    for number, player in enumerate(players):
        player.send(f"join court{number // 5} judge{number}")
    for number, player in enumerate(players):
        player.read_through(f"Judge judge{number} joins")


server = subprocess.Popen(
    [os.environ["PROGRAM"], "--listen", f"127.0.0.1:{PORT}"], stdout=subprocess.PIPE
)
try:
    assert server.stdout.readline().startswith(b"listening on")
    fill_courts()
    server.terminate()
    assert server.wait(10) == 0
finally:
    server.kill()
