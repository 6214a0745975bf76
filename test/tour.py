#!/usr/bin/env python3
"""Takes built handsets on a tour over real sockets: tour.py [SIZE [BEAT_MS]]."""
import os
import socket
import subprocess
import sys
import time

SIZE = int(sys.argv[1]) if len(sys.argv) > 1 else 8
BEAT = int(sys.argv[2]) / 1000 if len(sys.argv) > 2 else 0.1
PATIENCE = 60 * BEAT
ENVIRONMENT = {**os.environ, "TOUR_KEY": "the-harbor-walk-at-ten", "BACKUP_SENT": "none"}
running = {}


def free_addresses(count):
    sockets = [socket.socket(type=socket.SOCK_DGRAM) for _ in range(count)]
    for each in sockets:
        each.bind(("127.0.0.1", 0))
    addresses = [each.getsockname() for each in sockets]
    for each in sockets:
        each.close()
    return addresses


ADDRESSES = free_addresses(SIZE)


def command(member):
    """Member 0 is the guide."""
    part = ["--join", "%s:%d" % ADDRESSES[0]] if member else ["--guide"]
    return [os.environ["PROGRAM"], "--name", f"member-{member}", "--data", f"data-{member}",
            "--listen", "%s:%d" % ADDRESSES[member], "--beat", f"{round(BEAT * 1000)}ms", *part]


def switch_on(member):
    with open(f"out-{member}", "w") as out:
        running[member] = subprocess.Popen(
            command(member), env=ENVIRONMENT, stdin=subprocess.PIPE, stdout=out, stderr=out, bufsize=0)


def switch_off(members):
    for member in members:
        running[member].kill()
        running[member].wait()


def output(member):
    with open(f"out-{member}") as out:
        return out.read()


def wait_for(member, text, limit=30, times=1):
    deadline = time.monotonic() + limit
    while output(member).count(text) < times:
        assert time.monotonic() < deadline, f"member {member} never said {text}:\n{output(member)}"
        time.sleep(0.05)


def named_in(prefix):
    lines = output(0).splitlines()
    return sorted(int(line.split('"')[1].split("-")[1]) for line in lines if line.startswith(prefix))


def take_free_time(wanderers):
    """They're away for longer than an alert takes, and every other one comes back. Returns the rest."""
    on_tour = SIZE - 2
    running[0].stdin.write(b"count\n")
    wait_for(0, f"count: {on_tour} of {on_tour} here")
    running[0].stdin.write(b"free 45m\n")
    for member in range(2, SIZE):
        wait_for(member, "free time: ")
    switch_off([0, *wanderers])
    switch_on(0)
    time.sleep(1.5 * PATIENCE)
    running[0].stdin.write(b"roll\n")
    wait_for(0, "free time: ", times=2)
    assert set(wanderers) <= set(named_in("roll: away")) and not named_in("MISSING"), output(0)

    back, lost = wanderers[::2], wanderers[1::2]
    for member in back:
        switch_on(member)
    for member in back:
        wait_for(member, "free time: ")
    gathered = time.monotonic()
    running[0].stdin.write(b"gather\n")
    for member in set(range(2, SIZE)) - set(lost):
        wait_for(member, "free time is over: go back to the guide")
    wait_for(0, f"count: {on_tour - len(lost)} of {on_tour} here")
    wait_for(0, "MISSING", limit=30 + 2 * PATIENCE)
    assert time.monotonic() - gathered >= PATIENCE
    wait_for(0, "MISSING", times=len(lost))
    assert named_in("count: not here") == named_in("MISSING") == lost, output(0)
    return lost


def dismiss(dead):
    """Everyone on the tour hears of it, and the guide's handset remembers it."""
    here = set(range(2, SIZE)) - set(dead)
    running[0].stdin.write(f"dismiss member-{dead[0]}\n".encode())
    for member in dead[1:]:
        running[0].stdin.write(('dismiss "member-%d" at %s:%d\n' % (member, *ADDRESSES[member])).encode())
    for member in [0, *here]:
        for gone in dead:
            wait_for(member, f'signed out: "member-{gone}"', limit=30 + 2 * SIZE * BEAT)
    switch_off([0])
    switch_on(0)
    running[0].stdin.write(b"roll\ncount\n")
    wait_for(0, f"count: {len(here)} of {len(here)} here")
    assert named_in("roll: signed_out") == [1, *dead], output(0)


def walk():
    short_key = subprocess.run(command(0), env={**ENVIRONMENT, "TOUR_KEY": "short"}, capture_output=True)
    assert short_key.returncode == 2 and b"16 bytes" in short_key.stderr, short_key

    for member in range(SIZE):
        switch_on(member)
    for member in range(1, SIZE):
        wait_for(member, "you are on the tour")

    with socket.socket(type=socket.SOCK_DGRAM) as stranger:
        for size in [0, 1, 31, 32, 33, 1400, 1401, 65507] * 50:
            stranger.sendto(os.urandom(size), ADDRESSES[0])

    # One guest signs out and goes home, and the back half of the tour is lost.
    running[1].stdin.write(b"leave\n")
    wait_for(1, "you are signed out")
    lost = list(range(SIZE // 2, SIZE))
    switch_off([1, *lost])
    alert_limit = 30 + 2 * PATIENCE + 2 * SIZE * BEAT
    for member in lost:
        wait_for(0, f'MISSING: "member-{member}"', limit=alert_limit)

    for member in lost:
        switch_on(member)
    for member in lost:
        wait_for(0, f'found: "member-{member}"')
    time.sleep(1.2 * PATIENCE)
    assert named_in("MISSING") == named_in("found") == lost, output(0)
    assert named_in("signed out") == [1], output(0)

    # They're lost again, and the guide's handset restarts before they're back.
    switch_off(lost)
    for member in lost:
        wait_for(0, f'MISSING: "member-{member}"', limit=alert_limit, times=2)
    switch_off([0])
    switch_on(0)
    running[0].stdin.write(b"roll\n")
    wait_for(0, "roll: ", times=SIZE)
    assert named_in("roll: missing") == lost, output(0)

    for member in lost:
        switch_on(member)
    for member in lost:
        wait_for(0, f'found: "member-{member}"')
    assert named_in("found") == lost, output(0)

    dismiss(take_free_time(lost))
    running[0].terminate()
    assert running[0].wait(10) == 0


try:
    walk()
finally:
    for process in running.values():
        process.kill()
        process.wait()
