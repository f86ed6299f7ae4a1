#!/usr/bin/env python3
"""Has earlier releases fill small disks, and upgrades each to tmp/main. Run it after `stet build`.

It builds those releases from git, and needs a C compiler for small_disk.c.
"""
import contextlib
import os
import shutil
import signal
import subprocess
import sys
import tempfile
import time
from pathlib import Path

TOP = Path(__file__).resolve().parent.parent
sys.path.insert(0, str(TOP / "test"))
from routerd import Session, largest_tree, serving

NEW = TOP / "tmp/main"
KB = 1024

HOME = [
    "operator 192.168.1.120",
    "set bridge lan address 192.168.1.1/24",
    "set interface eth1 bridge lan",
    "set interface wan address 203.0.113.2/24",
    "set pool home on lan from 192.168.1.100 to 192.168.1.199",
]

LARGEST = ["operator 10.0.0.5", *("set " + line for line in largest_tree())]


def build(release):
    os.mkdir(release)
    source = subprocess.check_output(["git", "archive", release], cwd=TOP)
    subprocess.run(["tar", "-x"], input=source, cwd=release, check=True)
    subprocess.run(["stet", "build"], cwd=release, check=True)
    return f"{release}/tmp/main"


def set_disk_size(size):
    Path("size.new").write_text(str(size))
    os.replace("size.new", "size")


def used():
    return sum(-(-file.stat().st_size // 4096) * 4096 for file in Path("data").iterdir())


@contextlib.contextmanager
def session_with(program, stop=signal.SIGTERM):
    """Runs a build on the small disk, with one session, for the length of a `with`."""
    tracer = ["./small_disk", os.path.realpath("data"), "size"]
    stop = signal.SIGUSR1 if stop == signal.SIGKILL else stop  # The tracer then kills the server.
    try:
        with open("log", "w") as log, serving(*tracer, program, stop=stop, stderr=log):
            yield Session()
    except AssertionError:
        print(Path("log").read_text(), file=sys.stderr)
        raise


def commit(session, tree):
    for request in tree:
        session.expect(request)
    assert session.expect("commit", "OK revision 1") == []
    return session.expect("show running")


def fill(session):
    """Returns what `status` should list after a restart, and the next revision's number."""
    for number in range(2, 10_000):
        status = [f"confirmed revision {number - 1}"]
        if session.ask("trial 600") != ([], f"OK revision {number}"):
            return status, number
        if session.ask(f"confirm {number}") != ([], "OK"):
            return status + [f"reverted revision {number}"], number + 1
    raise AssertionError("the disk never filled")


def new_disk(size):
    shutil.rmtree("data", ignore_errors=True)
    set_disk_size(size)


def upgrade_when_full(release, tree, size, stop, wait=0):
    new_disk(size)
    with session_with(release, stop) as session:
        running = commit(session, tree)
        time.sleep(wait)
        status, number = fill(session)

    with session_with(NEW, signal.SIGKILL) as session:
        assert session.expect("status") == status
        assert session.expect("show running") == running
        set_disk_size(size + 1_300_000)
        assert session.expect("trial 600", f"OK revision {number}") == []
        assert session.expect(f"confirm {number}") == []

    how = "with a stand-in" if "all the same" in Path("log").read_text() else "as usual"
    with session_with(NEW) as session:
        assert session.expect("status") == [f"confirmed revision {number}"]

    print(f"{size // KB} KB, {stop.name}: {', '.join(status)}, {how}")
    return status


def upgrade_during_trial(release, is_filled):
    new_disk(1024 * KB)
    with session_with(release, signal.SIGKILL) as session:
        commit(session, HOME)
        assert session.expect("set interface eth2") == []
        assert session.expect("trial 600", "OK revision 2") == []
        if is_filled:
            set_disk_size(used())

    with session_with(NEW) as session:
        assert session.expect("status") == ["confirmed revision 1", "reverted revision 2"]
        assert session.expect("recover 2") == ["+ interface eth2"]


with tempfile.TemporaryDirectory() as folder:
    os.chdir(folder)
    subprocess.run(["cc", "-O1", "-o", "small_disk", TOP / "slow/small_disk.c"], check=True)
    without_reserve, with_reserve = build("7755d53"), build("e35bae2")
    for size in [512, 1024, 2048]:
        for stop in [signal.SIGTERM, signal.SIGKILL] * 3:  # The journal's end varies between runs.
            upgrade_when_full(without_reserve, HOME, size * KB, stop)

    status = upgrade_when_full(without_reserve, LARGEST, 4096 * KB, signal.SIGTERM, wait=70)
    assert status == ["confirmed revision 4"]
    for is_filled in [False, True]:
        upgrade_during_trial(with_reserve, is_filled)
