#!/usr/bin/env python3
"""Has earlier releases fill small disks, and upgrades each to tmp/main. Run it after `stet build`.

It builds those releases from git, and needs a C compiler for small_disk.c.
"""
import os
import shutil
import signal
import socket
import subprocess
import tempfile
import time
from pathlib import Path

TOP = Path(__file__).resolve().parent.parent
PORT = int(os.environ.get("PORT", 7000))
NEW = TOP / "tmp/main"
KB = 1024

HOME = [
    "operator 192.168.1.120",
    "set bridge lan address 192.168.1.1/24",
    "set interface eth1 bridge lan",
    "set interface wan address 203.0.113.2/24",
    "set pool home on lan from 192.168.1.100 to 192.168.1.199",
]

LARGEST = ["operator 10.0.0.5"]
for i in range(1024):
    name, network = f"interface-{i:05}", f"10.{i // 256}.{i % 256}"
    LARGEST.append(f"set interface {name} address {network}.1/24")
    LARGEST.append(f"set pool {name} on {name} from {network}.100 to {network}.199")
    for j in range(4):
        LARGEST.append(f"set route 100.{4 * j + i // 256}.{i % 256}.0/24 on {name} via {network}.254")


def build(release):
    os.mkdir(release)
    source = subprocess.check_output(["git", "archive", release], cwd=TOP)
    subprocess.run(["tar", "-x"], input=source, cwd=release, check=True)
    subprocess.run(["stet", "build"], cwd=release, check=True)
    return f"{release}/tmp/main"


def set_disk_size(size):
    Path("size.new").write_text(str(size))
    os.replace("size.new", "size")


def used():
    return sum(-(-file.stat().st_size // 4096) * 4096 for file in Path("data").iterdir())


class Server:
    """Runs a build with one session, for the length of a `with`."""

    def __init__(self, program, stop=signal.SIGTERM):
        self.stop = signal.SIGUSR1 if stop == signal.SIGKILL else stop
        command = ["./small_disk", os.path.realpath("data"), "size", program, "--port", str(PORT)]
        with open("log", "w") as log:
            self.process = subprocess.Popen(command, stdout=subprocess.PIPE, stderr=log)
        assert self.process.stdout.readline().startswith(b"listening"), Path("log").read_text()
        self.stream = socket.create_connection(("127.0.0.1", PORT), timeout=60).makefile("rw")

    def __enter__(self):
        return self

    def __exit__(self, *_):
        self.process.send_signal(self.stop)
        self.process.wait()

    def ask(self, request):
        self.stream.write(request + "\n")
        self.stream.flush()
        lines = []
        while (line := self.stream.readline()).startswith("  "):
            lines.append(line.strip())
        return lines + [line.strip()]

    def commit(self, tree):
        for request in tree:
            assert self.ask(request)[-1] == "OK", request
        assert self.ask("commit") == ["OK revision 1"]
        return self.ask("show running")

    def fill(self):
        """Returns what `status` should list after a restart, and the next revision's number."""
        for number in range(2, 10_000):
            status = [f"confirmed revision {number - 1}"]
            if self.ask("trial 600") != [f"OK revision {number}"]:
                return status, number
            if self.ask(f"confirm {number}") != ["OK"]:
                return status + [f"reverted revision {number}"], number + 1
        raise AssertionError("the disk never filled")


def new_disk(size):
    shutil.rmtree("data", ignore_errors=True)
    set_disk_size(size)


def upgrade_when_full(release, tree, size, stop, wait=0):
    new_disk(size)
    with Server(release, stop) as server:
        running = server.commit(tree)
        time.sleep(wait)
        status, number = server.fill()

    with Server(NEW, signal.SIGKILL) as server:
        assert server.ask("status") == status + ["OK"]
        assert server.ask("show running") == running
        set_disk_size(size + 1_300_000)
        assert server.ask("trial 600") == [f"OK revision {number}"]
        assert server.ask(f"confirm {number}") == ["OK"]

    how = "with a stand-in" if "all the same" in Path("log").read_text() else "as usual"
    with Server(NEW) as server:
        assert server.ask("status") == [f"confirmed revision {number}", "OK"]

    print(f"{size // KB} KB, {stop.name}: {', '.join(status)}, {how}")
    return status


def upgrade_during_trial(release, is_filled):
    new_disk(1024 * KB)
    with Server(release, signal.SIGKILL) as server:
        server.commit(HOME)
        assert server.ask("set interface eth2") == ["OK"]
        assert server.ask("trial 600") == ["OK revision 2"]
        if is_filled:
            set_disk_size(used())

    with Server(NEW) as server:
        assert server.ask("status") == ["confirmed revision 1", "reverted revision 2", "OK"]
        assert server.ask("recover 2") == ["+ interface eth2", "OK"]


with tempfile.TemporaryDirectory() as folder:
    os.chdir(folder)
    subprocess.run(["cc", "-O1", "-o", "small_disk", TOP / "slow/small_disk.c"], check=True)
    without_reserve, with_reserve = build("7755d53"), build("e35bae2")
    for size in [512, 1024, 2048]:
        for stop in [signal.SIGTERM, signal.SIGKILL] * 3:  # The journal's end varies between runs.
            upgrade_when_full(without_reserve, HOME, size * KB, stop)

    status = upgrade_when_full(without_reserve, LARGEST, 4096 * KB, signal.SIGTERM, wait=70)
    assert status == ["confirmed revision 4"]
    for is_filled in [False, True]:
        upgrade_during_trial(with_reserve, is_filled)
