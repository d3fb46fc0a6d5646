"""What the scripts share: a server to run, and clients for it. The test runner sets PROGRAM."""
import contextlib
import os
import socket
import subprocess

FULL = "The courthouse is full. Try again later.\n"
LONG_REMARK = f"say {'honk' * 127}\n"
ESTABLISHED = 1


class Full(Exception):
    pass


@contextlib.contextmanager
def server(port, memory=None):
    """Runs the program, and expects it to stop cleanly, having lost no task."""
    limits = {"STET_MEMORY": memory} if memory else {}
    with open(f"log{port}", "w") as log:
        process = subprocess.Popen(
            [os.environ["PROGRAM"], "--listen", f"127.0.0.1:{port}"],
            env={**os.environ, **limits},
            stdout=subprocess.PIPE,
            stderr=log,
        )
    try:
        assert process.stdout.readline().startswith(b"listening on")
        yield
        process.terminate()
        assert process.wait(10) == 0
    finally:
        process.kill()
        with open(f"log{port}") as log:
            stopped = [line for line in log if line.startswith("task stopped")]
        assert not stopped, stopped[0]


def connect(port, poor_link=True):
    """Returns a socket. Over a poor link, the system takes little of what's unread."""
    connection = socket.socket()
    if poor_link:
        connection.setsockopt(socket.SOL_SOCKET, socket.SO_RCVBUF, 1024)
        connection.setsockopt(socket.IPPROTO_TCP, socket.TCP_MAXSEG, 536)
    connection.settimeout(30)
    connection.connect(("127.0.0.1", port))
    return connection


class Client:
    def __init__(self, port, poor_link=True):
        """Connects, and waits to hear whether there's room."""
        self.socket = connect(port, poor_link)
        self.lines = self.socket.makefile(encoding="utf-8")
        if self.lines.readline() == FULL:
            self.hang_up()
            raise Full

    def send(self, line):
        self.socket.sendall(line.encode() + b"\n")

    def read_through(self, *words):
        """Returns what arrives, to the end of the first line that has one of the words."""
        text = ""
        for line in self.lines:
            text += line
            if any(word in line for word in words):
                return text
        raise AssertionError(f"the server hung up before {words}, after: {text}")

    def ask(self, line, *words):
        self.send(line)
        return self.read_through(*words)

    def is_connected(self):
        return self.socket.getsockopt(socket.IPPROTO_TCP, socket.TCP_INFO, 1)[0] == ESTABLISHED

    def hang_up(self):
        self.lines.close()
        self.socket.close()
