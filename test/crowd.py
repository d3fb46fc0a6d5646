#!/usr/bin/env python3
"""Fills a small server with connections that talk and never read.

It has to turn the surplus away, and not run out of memory. The test runner sets PROGRAM and PORT.
"""
import contextlib
import os
import time

from harness import LONG_REMARK, Client, connect, server

PORT = int(os.environ["PORT"])
CROWD = 500

with server(PORT, memory="16M"):
    judge = Client(PORT)
    judge.send("join garden Ann")

    crowd = []  # These are bare sockets, which don't even wait for the greeting.
    for number in range(CROWD):
        with contextlib.suppress(ConnectionError):  # This one was turned away.
            crowd.append(connect(PORT))
            crowd[-1].sendall(f"join court{number // 5} judge{number % 5}\n".encode())
    for client in crowd:
        with contextlib.suppress(ConnectionError):
            client.sendall((LONG_REMARK * 60 + "rules\n" * 100).encode())
    time.sleep(5)

    judge.send("say still here")
    assert "Ann says: still here\n" in judge.lines
