"""What the scripts share: a way to start the built server, a client, and the largest tree.

This has no #! line, so the test runner doesn't take it for a script.
"""
import contextlib
import os
import signal
import socket
import subprocess

PORT = int(os.environ.get("PORT", 7000))


@contextlib.contextmanager
def serving(*command, stop=signal.SIGKILL, **options):
    """Runs `command`, or else $PROGRAM, for the length of a `with`. The options are Popen's."""
    command = [*(command or [os.environ["PROGRAM"]]), "--port", str(PORT)]
    with subprocess.Popen(command, stdout=subprocess.PIPE, **options) as server:
        try:
            assert server.stdout.readline().startswith(b"listening"), "the server didn't start"
            yield
        finally:
            server.send_signal(stop)
            server.wait()


class Session:
    """One connection. A reply is its indented lines, and then its last line."""

    def __init__(self):
        self.socket = socket.create_connection(("127.0.0.1", PORT), timeout=60)
        self.replies = self.socket.makefile("r")

    def send(self, *requests):
        self.socket.sendall("".join(request + "\n" for request in requests).encode())

    def receive(self):
        lines = []
        while (line := self.replies.readline()).startswith("  "):
            lines.append(line.strip())
        assert line, "the connection closed with no reply"
        return lines, line.strip()

    def ask(self, request):
        self.send(request)
        return self.receive()

    def expect(self, request, outcome="OK"):
        """Returns the indented lines of a reply that has to end in `outcome`.

        A refusal is given without its message, as in "ERR stale".
        """
        lines, last = self.ask(request)
        is_refusal = outcome.startswith("ERR")
        assert last.startswith(outcome + " ") if is_refusal else last == outcome, (request, last)
        return lines

    def run(self, *requests):
        """Sends several requests at once, which all have to succeed."""
        self.send(*requests)
        for request in requests:
            _, last = self.receive()
            assert last.startswith("OK"), (request, last)

    def set_all(self, lines):
        self.run(*("set " + line for line in lines))

    def close(self):
        self.replies.close()
        self.socket.close()


def name(i):
    return f"interface-{i:05}"


def largest_tree(shift=0, interfaces=1024):
    """Returns a tree's lines, as `show` lists them. With all 1,024 interfaces, it's at every limit.

    Each interface has a pool, four routes and the subnet `shift` places along.
    """
    def network(i):
        return "10.%d.%d" % divmod((i + shift) % 1024, 256)

    lines = []
    for i in range(interfaces):
        lines += [f"interface {name(i)}", f"interface {name(i)} address {network(i)}.1/24"]
    for i in range(interfaces):
        lines.append(f"pool {name(i)} on {name(i)} from {network(i)}.100 to {network(i)}.199")
    for j in range(4):
        for i in range(interfaces):
            destination = "100.%d.%d.0/24" % divmod(1024 * j + i, 256)
            lines.append(f"route {destination} on {name(i)} via {network(i)}.254")
    return lines
