#!/usr/bin/env python3
"""Cuts requests short over real sockets, and fills the built server's connections."""
import resource
import socket
import time

from routerd import Session, serving

MAX_FILES = 128  # The server works out from this how many connections it can hold.
BUSY = "ERR busy the server has too many connections"


def limit_files():
    resource.setrlimit(resource.RLIMIT_NOFILE, (MAX_FILES, MAX_FILES))


def expect_closed(session):
    rest = session.replies.read()
    assert rest == "", rest
    session.close()


def quit_session(session):
    assert session.expect("quit") == []
    expect_closed(session)


def cut_requests_short():
    for text in ["delete interface wan", "commit", "trial 6"]:
        session = Session()
        assert session.expect("operator 192.168.1.50") == ["not reached by any route"]
        assert session.expect("set interface wan address 203.0.113.2/30") == []

        # It stops sending partway through a line, but still listens, so any reply would be seen.
        session.socket.sendall(text.encode())
        session.socket.shutdown(socket.SHUT_WR)
        expect_closed(session)


def hang_up_after_script():
    """Sends several commits at once, and doesn't stay for the replies."""
    session = Session()
    session.send("operator 192.168.1.50", *["commit"] * 5)
    session.close()

    reader = Session()
    deadline = time.monotonic() + 30
    while (reply := reader.expect("status")) != ["confirmed revision 7", "reverted revision 2"]:
        assert time.monotonic() < deadline, reply
        time.sleep(0.05)


def fill_connections():
    """Returns the sessions that got in before one was turned away."""
    crowd = []
    for _ in range(MAX_FILES):
        session = Session()
        reply = session.ask("set bridge spare")
        if reply == ([], BUSY):
            expect_closed(session)
            return crowd
        assert reply == ([], "OK"), reply
        crowd.append(session)
    raise AssertionError("nobody was turned away")


with serving(preexec_fn=limit_files):
    cut_requests_short()

    ann = Session()
    assert ann.expect("status") == ["confirmed revision 0"]
    assert ann.expect("set interface lan") == []
    crowd = fill_connections()
    assert len(crowd) >= MAX_FILES // 2, len(crowd)

    # A full server still saves, and still ends a trial.
    assert ann.expect("trial 600", "OK revision 1") == []
    assert ann.expect("confirm 1") == []
    assert ann.expect("delete interface lan") == []
    assert ann.expect("trial 1", "OK revision 2") == []

    # The listener could evict a session after 5 idle seconds, but each of these has a candidate.
    time.sleep(6)
    assert fill_connections() == []
    assert ann.expect("show running") == ["interface lan"]
    for session in crowd:
        assert session.expect("show") == ["bridge spare"]

    # One that leaves makes room for one more.
    quit_session(crowd.pop())
    assert Session().expect("status") == ["confirmed revision 1", "reverted revision 2"]

    for session in crowd:
        quit_session(session)
    hang_up_after_script()
