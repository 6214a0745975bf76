"""Runs built handsets on loopback, for the scripts beside this file."""
import os
import pty
import select
import socket
import subprocess
import time

ENVIRONMENT = {**os.environ, "TOUR_KEY": "the-harbor-walk-at-ten", "BACKUP_SENT": "none"}
PAUSE, RESUME = b"\x13", b"\x11"  # Ctrl-S and Ctrl-Q


def free_addresses(count):
    sockets = [socket.socket(type=socket.SOCK_DGRAM) for _ in range(count)]
    for each in sockets:
        each.bind(("127.0.0.1", 0))
    addresses = [each.getsockname() for each in sockets]
    for each in sockets:
        each.close()
    return addresses


class Tour:
    """Member 0 is a guide, and the others join through her. No process outlasts the `with`."""

    def __init__(self, size, beat):
        self.addresses = free_addresses(size)
        self.beat = beat
        self.running = {}
        self.terminals = {}
        self.processes = []

    def __enter__(self):
        return self

    def __exit__(self, *_):
        for process in self.processes:
            process.kill()
        for process in self.processes:
            process.wait()

    def adopt(self, process):
        self.processes.append(process)
        return process

    def command(self, member):
        part = ["--join", "%s:%d" % self.addresses[0]] if member else ["--guide"]
        return [os.environ["PROGRAM"], "--name", f"member-{member}", "--data", f"data-{member}",
                "--listen", "%s:%d" % self.addresses[member],
                "--beat", f"{round(self.beat * 1000)}ms", *part]

    def switch_on(self, member, *flags, **streams):
        with open(f"out-{member}", "w") as out:
            streams = {"stdin": subprocess.PIPE, "stdout": out, "stderr": out, **streams}
            self.running[member] = self.adopt(subprocess.Popen(
                [*self.command(member), *flags], env=ENVIRONMENT, bufsize=0, **streams))

    def switch_on_at_terminal(self, member):
        """Returns the terminal, to type on. Its output only moves during `read_until`."""
        self.terminals[member], theirs = pty.openpty()
        self.switch_on(member, stdin=theirs, stdout=theirs, stderr=theirs)
        os.close(theirs)
        return self.terminals[member]

    def read_until(self, member, text, limit=30):
        """Adds what the member's terminal shows to their output."""
        deadline = time.monotonic() + limit
        while text not in self.output(member):
            assert time.monotonic() < deadline, f"member {member} never saw {text}:\n{self.output(member)[-2000:]}"
            if select.select([self.terminals[member]], [], [], 0.1)[0]:
                with open(f"out-{member}", "ab") as out:
                    out.write(os.read(self.terminals[member], 1 << 16))

    def switch_off(self, members):
        for member in members:
            self.running[member].kill()
            self.running[member].wait()

    def type(self, member, line):
        self.running[member].stdin.write(f"{line}\n".encode())

    def output(self, member):
        with open(f"out-{member}") as out:
            return out.read()

    def wait_for(self, member, text, limit=30, times=1):
        deadline = time.monotonic() + limit
        while self.output(member).count(text) < times:
            assert time.monotonic() < deadline, f"member {member} never said {text}:\n{self.output(member)}"
            time.sleep(0.05)

    def named_in(self, prefix, member=0):
        lines = self.output(member).splitlines()
        return sorted(int(line.split('"')[1].split("-")[1]) for line in lines if line.startswith(prefix))
