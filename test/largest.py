#!/usr/bin/env python3
"""Runs the largest trees through every command of the built server, and then many sessions."""
import os
import socket
import subprocess
import time

PORT = int(os.environ["PORT"])


def start():
    server = subprocess.Popen([os.environ["PROGRAM"], "--port", str(PORT)], stdout=subprocess.PIPE)
    assert server.stdout.readline().startswith(b"listening")
    return server


class Session:
    def __init__(self):
        self.stream = socket.create_connection(("127.0.0.1", PORT), timeout=60).makefile("rw")

    def send(self, request):
        self.stream.write(request + "\n")
        self.stream.flush()

    def receive(self):
        """Returns a reply's indented lines, and its last line."""
        lines = []
        while (line := self.stream.readline()).startswith("  "):
            lines.append(line.strip())
        return lines, line.strip()

    def ask(self, request, outcome="OK"):
        began = time.monotonic()
        self.send(request)
        lines, last = self.receive()
        assert last.startswith(outcome), (request, last)
        if not request.startswith("set"):
            print(f"{request}: {len(lines)} lines in {time.monotonic() - began:.3f} s")
        return lines

    def set_all(self, lines):
        for line in lines:
            self.ask("set " + line)


def name(i):
    return f"interface-{i:05}"


def largest_tree(shift):
    """Returns a full tree's lines. Each interface has the subnet `shift` places along."""
    def network(i):
        return "10.%d.%d" % divmod((i + shift) % 1024, 256)

    lines = []
    for i in range(1024):
        lines += [f"interface {name(i)}", f"interface {name(i)} address {network(i)}.1/24"]
    for i in range(1024):
        lines.append(f"pool {name(i)} on {name(i)} from {network(i)}.100 to {network(i)}.199")
    for i in range(4096):
        lines.append(f"route 100.{i // 256}.{i % 256}.0/24 on {name(i % 1024)} via {network(i)}.254")
    return lines


server = start()
try:
    first, second = largest_tree(0), largest_tree(1)
    ann = Session()
    ann.set_all(first)
    ann.ask("set bridge one-too-many", "ERR too_many")
    ann.ask("operator 100.15.255.1")
    assert ann.ask("show") == first
    assert len(ann.ask("plan")) == 3 * 1024 + 1024 + 4096
    ann.ask("commit", "OK revision 1")

    # Every address, pool and route changes.
    changed = 1024 + 1024 + 4096
    ann.set_all(second)
    ann.ask("validate")
    assert len(ann.ask("diff")) == 2 * changed
    assert len(ann.ask("plan")) == 2 * changed
    ann.ask("commit", "ERR needs_trial")
    ann.ask("trial 600", "OK revision 2")
    assert ann.ask("show running") == second
    assert len(ann.ask("plan revert")) == 2 * changed

    server.kill()
    server.wait()
    server = start()
    bob = Session()
    assert bob.ask("show running") == first

    # Every entry has a problem, apart from the five on the first interface's subnet.
    bob.set_all(f"interface {name(i)} address 10.0.0.1/24" for i in range(1024))
    assert len(bob.ask("validate", "ERR invalid")) == changed - 5

    # Each of these holds a full candidate, and they all ask for a trial at once.
    crowd = [Session() for _ in range(100)]
    for session in crowd:
        session.set_all([f"interface {name(0)} disabled"])
    for session in crowd:
        session.send("trial 600")
    outcomes = sorted(session.receive()[1].split()[1] for session in crowd)
    assert outcomes == ["revision"] + ["trial_pending"] * 99, outcomes

    # Then they all ask for more time at once, and the longest request wins.
    for i, session in enumerate(crowd):
        session.send(f"extend 3 {86400 - 800 * i}")
    assert all(session.receive()[1] == "OK" for session in crowd)
    [line] = bob.ask("extend 3 1")
    assert line.startswith("trial revision 3 reverts in ") and int(line.split()[-2]) > 85600, line
    bob.ask("confirm 3")

    # No route matches the first address. The second is on the last interface, with the last pool.
    bob.ask("discard")
    bob.ask("operator 99.0.0.1")
    bob.ask("commit", "ERR not_reached")
    bob.ask("operator 10.3.255.50")
    bob.ask(f"delete pool {name(1023)}")
    bob.ask("commit", "ERR needs_trial")
    bob.ask(f"set pool small on {name(1023)} from 10.3.255.20 to 10.3.255.29")
    bob.ask("commit", "OK revision 4")

    # Every address, route and pool is changed on both sides, apart from the one pool named small.
    third = largest_tree(2)
    cy = Session()
    for session, lines in [(bob, second), (cy, third)]:
        session.set_all(line for line in lines if not line.startswith(f"pool {name(1023)}"))
        session.ask("delete pool small")
    bob.ask("trial 600", "OK revision 5")
    bob.ask("confirm 5")
    assert len(cy.ask("update", "ERR conflict")) == 2 * (changed - 1)
    assert len(cy.ask("update mine")) == 2 * (changed - 1)

    # The router then holds three full trees: the running one, a reverted one and its start.
    tried = cy.ask("show")
    cy.ask("trial 600", "OK revision 6")
    cy.ask("revert 6")
    bob.ask("operator 10.0.9.50")
    bob.ask(f"set pool small on {name(1023)} from 10.0.0.20 to 10.0.0.29")
    bob.ask("commit", "OK revision 7")
    server.kill()
    server.wait()
    server = start()

    dee = Session()
    assert len(dee.ask("recover 6")) == 2 * (changed - 1)
    assert dee.ask("show") == tried
    dee.ask(f"set pool one-too-many on {name(0)} from 10.0.2.20 to 10.0.2.29")
    dee.ask("update", "ERR too_many")
    dee.ask("delete pool one-too-many")
    assert len(dee.ask("update")) == 2 * (changed - 1)
finally:
    server.kill()
