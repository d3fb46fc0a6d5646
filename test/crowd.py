#!/usr/bin/env python3
"""Fills a small server with connections that talk and never read.

It has to turn the surplus away, and not run out of memory. The test runner sets PROGRAM and PORT.
"""
import contextlib
import os
import socket
import subprocess
import time

PORT = int(os.environ["PORT"])
CROWD = 500


def connect():
    """Connects as over a poor link, so that the system takes little of what's unread."""
    client = socket.socket()
    client.setsockopt(socket.SOL_SOCKET, socket.SO_RCVBUF, 1024)
    client.setsockopt(socket.IPPROTO_TCP, socket.TCP_MAXSEG, 536)
    client.settimeout(30)
    client.connect(("127.0.0.1", PORT))
    return client


with open("log", "w") as log:
    server = subprocess.Popen(
        [os.environ["PROGRAM"], "--listen", f"127.0.0.1:{PORT}"],
        env={**os.environ, "STET_MEMORY": "16M"},
        stdout=subprocess.PIPE,
        stderr=log,
    )
try:
    assert server.stdout.readline().startswith(b"listening on")
    judge = connect()
    judge.sendall(b"join garden Ann\n")

    crowd = []
    for number in range(CROWD):
        with contextlib.suppress(ConnectionError):  # This one was turned away.
            crowd.append(connect())
            crowd[-1].sendall(f"join court{number // 5} judge{number % 5}\n".encode())
    for client in crowd:
        with contextlib.suppress(ConnectionError):
            client.sendall((b"say " + b"honk" * 127 + b"\n") * 60 + b"rules\n" * 100)
    time.sleep(5)

    judge.sendall(b"say still here\n")
    assert "Ann says: still here\n" in judge.makefile(encoding="utf-8")
    server.terminate()
    assert server.wait(10) == 0
    with open("log") as log:
        stopped = [line for line in log if line.startswith("task stopped")]
    assert not stopped, stopped[0]
finally:
    server.kill()
