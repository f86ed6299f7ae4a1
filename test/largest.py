#!/usr/bin/env python3
"""Runs the largest trees through every command of the built server, and then many sessions."""
from routerd import Session, largest_tree, name, serving

first, second, third = largest_tree(0), largest_tree(1), largest_tree(2)
changed = 1024 + 1024 + 4096  # They differ in every address, pool and route.

with serving():
    ann = Session()
    ann.set_all(first)
    ann.expect("set bridge one-too-many", "ERR too_many")
    ann.expect("operator 100.15.255.1")
    assert ann.expect("show") == first
    assert len(ann.expect("plan")) == 3 * 1024 + 1024 + 4096
    ann.expect("commit", "OK revision 1")

    # Every address, pool and route changes.
    ann.set_all(second)
    ann.expect("validate")
    assert len(ann.expect("diff")) == 2 * changed
    assert len(ann.expect("plan")) == 2 * changed
    ann.expect("commit", "ERR needs_trial")
    ann.expect("trial 600", "OK revision 2")
    assert ann.expect("show running") == second
    assert len(ann.expect("plan revert")) == 2 * changed

# The kill ended that trial.
with serving():
    bob = Session()
    assert bob.expect("show running") == first

    # Every entry has a problem, apart from the five on the first interface's subnet.
    bob.set_all(f"interface {name(i)} address 10.0.0.1/24" for i in range(1024))
    assert len(bob.expect("validate", "ERR invalid")) == changed - 5

    # Each of these holds a full candidate, and they all ask for a trial at once.
    crowd = [Session() for _ in range(100)]
    for session in crowd:
        session.set_all([f"interface {name(0)} disabled"])
    for session in crowd:
        session.send("trial 600")
    outcomes = sorted(session.receive()[1].split()[1] for session in crowd)
    assert outcomes == ["revision"] + ["trial_pending"] * 99, outcomes

    # Then they all ask for more time at once, and the longest request wins.
    for i, session in enumerate(crowd):
        session.send(f"extend 3 {86400 - 800 * i}")
    assert all(session.receive()[1] == "OK" for session in crowd)
    [line] = bob.expect("extend 3 1")
    assert line.startswith("trial revision 3 reverts in ") and int(line.split()[-2]) > 85600, line
    bob.expect("confirm 3")

    # No route matches the first address. The second is on the last interface, with the last pool.
    bob.expect("discard")
    bob.expect("operator 99.0.0.1")
    bob.expect("commit", "ERR not_reached")
    bob.expect("operator 10.3.255.50")
    bob.expect(f"delete pool {name(1023)}")
    bob.expect("commit", "ERR needs_trial")
    bob.expect(f"set pool small on {name(1023)} from 10.3.255.20 to 10.3.255.29")
    bob.expect("commit", "OK revision 4")

    # Every address, route and pool is changed on both sides, apart from the one pool named small.
    cy = Session()
    for session, lines in [(bob, second), (cy, third)]:
        session.set_all(line for line in lines if not line.startswith(f"pool {name(1023)}"))
        session.expect("delete pool small")
    bob.expect("trial 600", "OK revision 5")
    bob.expect("confirm 5")
    assert len(cy.expect("update", "ERR conflict")) == 2 * (changed - 1)
    assert len(cy.expect("update mine")) == 2 * (changed - 1)

    # The router then holds three full trees: the running one, a reverted one and its start.
    tried = cy.expect("show")
    cy.expect("trial 600", "OK revision 6")
    cy.expect("revert 6")
    bob.expect("operator 10.0.9.50")
    bob.expect(f"set pool small on {name(1023)} from 10.0.0.20 to 10.0.0.29")
    bob.expect("commit", "OK revision 7")

# The reverted trial outlasts another kill.
with serving():
    dee = Session()
    assert len(dee.expect("recover 6")) == 2 * (changed - 1)
    assert dee.expect("show") == tried
    dee.expect(f"set pool one-too-many on {name(0)} from 10.0.2.20 to 10.0.2.29")
    dee.expect("update", "ERR too_many")
    dee.expect("delete pool one-too-many")
    assert len(dee.expect("update")) == 2 * (changed - 1)
