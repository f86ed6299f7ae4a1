#!/usr/bin/env python3
"""Hands the largest tree to the built server while it's short of memory.

Any arguments are the limits to try, in megabytes.
"""
import os
import shutil
import sys

from routerd import Session, largest_tree, name, serving


def server_with(megabytes, is_new=True):
    if is_new:
        shutil.rmtree("data", ignore_errors=True)
    return serving(env={**os.environ, "STET_MEMORY": f"{megabytes}M"})


def declared_session():
    session = Session()
    session.run("operator 10.0.0.5")
    return session


def second_trial_gets_a_reply():
    with server_with(16):
        ann = declared_session()
        ann.set_all(largest_tree())
        ann.run("commit", f"set interface {name(9)} disabled", "trial 600", "revert 2")
        ann.run(f"set interface {name(10)} disabled")
        _, last = ann.ask("trial 600")
        if last != "OK revision 3":
            assert last.startswith("ERR not_saved"), last
            assert ann.ask("diff") == ([f"+ interface {name(i)} disabled" for i in (9, 10)], "OK")


def small_tree_is_saved():
    with server_with(16):
        ann = declared_session()
        ann.set_all(largest_tree(interfaces=3))
        ann.run("commit", "trial 600", "confirm 2")


def hand_in(session, request, interface):
    """Hands in one more edit, which has to be accepted, or else refused and kept."""
    edit = f"interface {name(interface)} disabled"
    session.run(f"set {edit}", "update")
    before = session.ask("status"), session.ask("diff")
    _, last = session.ask(request)
    if last.startswith("OK"):
        return last.split()[-1]

    assert last.startswith("ERR not_saved"), last
    assert f"+ {edit}" in before[1][0]
    assert (session.ask("status"), session.ask("diff")) == before


def every_save_gets_a_reply(megabytes, others):
    with server_with(megabytes):
        ann = declared_session()
        ann.set_all(largest_tree())
        ann.run("commit")

        # The other sessions each hold a candidate, and leave long replies unread.
        crowd = [declared_session() for _ in range(others)]
        for session in crowd:
            session.run(f"set interface {name(1)} disabled")
            session.send(*["show"] * 40)

        for i, ending in enumerate(["revert", "revert", None, "confirm", "confirm", None, "revert"]):
            number = hand_in(ann, "trial 600" if ending else "commit", 10 + i)
            if number and ending:
                ann.run(f"{ending} {number}")

        # Nearly every entry now has a problem.
        ann.run("discard", *(f"set interface {name(i)} address 10.0.0.1/24" for i in range(1024)))
        for request in ["commit", "trial 600"]:
            _, last = ann.ask(request)
            assert last.startswith(("ERR invalid", "ERR not_saved")), last
        ann.run(f"delete interface {name(1023)} address")


def readme_gives_enough(others):
    """Has the router and each session hold as many different trees as they can."""
    megabytes = 24 + 8 * others
    with server_with(megabytes):
        ann = declared_session()
        ann.set_all(largest_tree())
        ann.run("commit")
        crowd = [declared_session() for _ in range(others)]
        for shift, session in enumerate(crowd + [ann], start=1):
            session.run("update theirs")
            session.set_all(largest_tree(shift=2 * shift))
            session.run("trial 600", f"confirm {2 * shift}")
            session.set_all(largest_tree(shift=2 * shift + 1))
            session.run("plan", "trial 600", "plan revert", f"revert {2 * shift + 1}", "diff")
        ann.run("trial 600")

    with server_with(megabytes, is_new=False):
        ann, last = declared_session(), 2 * others + 4
        ann.run(f"recover {last}", "discard", "operator 10.0.0.5", "commit", f"recover {last}")
        ann.run("update", "show", "plan", "trial 600", f"confirm {last + 2}")


second_trial_gets_a_reply()
small_tree_is_saved()
readme_gives_enough(others=0)
readme_gives_enough(others=3)
for megabytes in map(int, sys.argv[1:] or [16, 20]):
    for others in {0, megabytes // 8 - 1}:  # The server lets in one session for each 8 MB.
        print(f"{megabytes} MB, with {others} other sessions", flush=True)
        every_save_gets_a_reply(megabytes, others)
