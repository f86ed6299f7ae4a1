#!/usr/bin/env python3
"""Cuts requests short over real sockets, and fills the built server's connections."""
import os
import resource
import socket
import subprocess
import time

PORT = int(os.environ["PORT"])
MAX_FILES = 128  # The server works out from this how many connections it can hold.
BUSY = "ERR busy the server has too many connections"


class Session:
    def __init__(self):
        self.socket = socket.create_connection(("127.0.0.1", PORT), timeout=60)
        self.replies = self.socket.makefile("r")

    def ask(self, request):
        """Returns the reply's lines."""
        self.socket.sendall(request.encode() + b"\n")
        lines = []
        while (line := self.replies.readline()).startswith("  "):
            lines.append(line.strip())
        return lines + [line.strip()]

    def expect(self, request, *lines):
        reply = self.ask(request)
        assert reply == list(lines), (request, reply)

    def cut_short(self, text):
        """Stops sending partway through a line, but still listens, so any reply would be seen."""
        self.socket.sendall(text.encode())
        self.socket.shutdown(socket.SHUT_WR)
        rest = self.replies.read()
        assert rest == "", (text, rest)
        self.close()

    def quit(self):
        self.expect("quit", "OK")
        assert self.replies.read() == ""
        self.close()

    def close(self):
        self.replies.close()
        self.socket.close()


def cut_requests_short():
    for text in ["delete interface wan", "commit", "trial 6"]:
        session = Session()
        session.expect("operator 192.168.1.50", "not reached by any route", "OK")
        session.expect("set interface wan address 203.0.113.2/30", "OK")
        session.cut_short(text)


def hang_up_after_script():
    """Sends several commits at once, and doesn't stay for the replies."""
    session = Session()
    session.socket.sendall(b"operator 192.168.1.50\n" + b"commit\n" * 5)
    session.close()

    reader = Session()
    deadline = time.monotonic() + 30
    while (reply := reader.ask("status")) != ["confirmed revision 7", "reverted revision 2", "OK"]:
        assert time.monotonic() < deadline, reply
        time.sleep(0.05)


def fill_connections():
    """Returns the sessions that got in before one was turned away."""
    crowd = []
    for _ in range(MAX_FILES):
        session = Session()
        reply = session.ask("set bridge spare")
        if reply == [BUSY]:
            assert session.replies.read() == ""
            session.close()
            return crowd
        assert reply == ["OK"], reply
        crowd.append(session)
    raise AssertionError("nobody was turned away")


server = subprocess.Popen(
    [os.environ["PROGRAM"], "--port", str(PORT)],
    stdout=subprocess.PIPE,
    preexec_fn=lambda: resource.setrlimit(resource.RLIMIT_NOFILE, (MAX_FILES, MAX_FILES)),
)
try:
    assert server.stdout.readline().startswith(b"listening")
    cut_requests_short()

    ann = Session()
    ann.expect("status", "confirmed revision 0", "OK")
    ann.expect("set interface lan", "OK")
    crowd = fill_connections()
    assert len(crowd) >= MAX_FILES // 2, len(crowd)

    # A full server still saves, and still ends a trial.
    ann.expect("trial 600", "OK revision 1")
    ann.expect("confirm 1", "OK")
    ann.expect("delete interface lan", "OK")
    ann.expect("trial 1", "OK revision 2")

    # The listener could evict a session after 5 idle seconds, but each of these has a candidate.
    time.sleep(6)
    assert fill_connections() == []
    ann.expect("show running", "interface lan", "OK")
    for session in crowd:
        session.expect("show", "bridge spare", "OK")

    # One that leaves makes room for one more.
    crowd.pop().quit()
    Session().expect("status", "confirmed revision 1", "reverted revision 2", "OK")

    for session in crowd:
        session.quit()
    hang_up_after_script()
finally:
    server.kill()
