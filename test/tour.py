#!/usr/bin/env python3
"""Takes built handsets on a tour over real sockets: tour.py [SIZE [BEAT_MS]]."""
import os
import socket
import subprocess
import sys
import time

from handsets import ENVIRONMENT, Tour

SIZE = int(sys.argv[1]) if len(sys.argv) > 1 else 8
BEAT = int(sys.argv[2]) / 1000 if len(sys.argv) > 2 else 0.1
PATIENCE = 60 * BEAT
tour = Tour(SIZE, BEAT)


def take_free_time(wanderers):
    """They're away for longer than an alert takes, and every other one comes back. Returns the rest."""
    on_tour = SIZE - 2
    tour.type(0, "count")
    tour.wait_for(0, f"count: {on_tour} of {on_tour} here")
    tour.type(0, "free 45m")
    for member in range(2, SIZE):
        tour.wait_for(member, "free time: ")
    tour.switch_off([0, *wanderers])
    tour.switch_on(0)
    time.sleep(1.5 * PATIENCE)
    tour.type(0, "roll")
    tour.wait_for(0, "free time: ", times=2)
    assert set(wanderers) <= set(tour.named_in("roll: away")) and not tour.named_in("MISSING"), tour.output(0)

    back, lost = wanderers[::2], wanderers[1::2]
    for member in back:
        tour.switch_on(member)
    for member in back:
        tour.wait_for(member, "free time: ")
    gathered = time.monotonic()
    tour.type(0, "gather")
    for member in set(range(2, SIZE)) - set(lost):
        tour.wait_for(member, "free time is over: go back to the guide")
    tour.wait_for(0, f"count: {on_tour - len(lost)} of {on_tour} here")
    tour.wait_for(0, "MISSING", limit=30 + 2 * PATIENCE)
    assert time.monotonic() - gathered >= PATIENCE
    tour.wait_for(0, "MISSING", times=len(lost))
    assert tour.named_in("count: not here") == tour.named_in("MISSING") == lost, tour.output(0)
    return lost


def dismiss(dead):
    """Everyone on the tour hears of it, and the guide's handset remembers it."""
    here = set(range(2, SIZE)) - set(dead)
    tour.type(0, f"dismiss member-{dead[0]}")
    for member in dead[1:]:
        tour.type(0, 'dismiss "member-%d" at %s:%d' % (member, *tour.addresses[member]))
    for member in [0, *here]:
        for gone in dead:
            tour.wait_for(member, f'signed out: "member-{gone}"', limit=30 + 2 * SIZE * BEAT)
    tour.switch_off([0])
    tour.switch_on(0)
    tour.type(0, "roll\ncount")
    tour.wait_for(0, f"count: {len(here)} of {len(here)} here")
    assert tour.named_in("roll: signed_out") == [1, *dead], tour.output(0)


def walk():
    short_key = subprocess.run(tour.command(0), env={**ENVIRONMENT, "TOUR_KEY": "short"}, capture_output=True)
    assert short_key.returncode == 2 and b"16 bytes" in short_key.stderr, short_key

    for member in range(SIZE):
        tour.switch_on(member)
    for member in range(1, SIZE):
        tour.wait_for(member, "you are on the tour")

    with socket.socket(type=socket.SOCK_DGRAM) as stranger:
        for size in [0, 1, 31, 32, 33, 1400, 1401, 65507] * 50:
            stranger.sendto(os.urandom(size), tour.addresses[0])

    # One guest signs out and goes home, and the back half of the tour is lost.
    tour.type(1, "leave")
    tour.wait_for(1, "you are signed out")
    lost = list(range(SIZE // 2, SIZE))
    tour.switch_off([1, *lost])
    alert_limit = 30 + 2 * PATIENCE + 2 * SIZE * BEAT
    for member in lost:
        tour.wait_for(0, f'MISSING: "member-{member}"', limit=alert_limit)

    for member in lost:
        tour.switch_on(member)
    for member in lost:
        tour.wait_for(0, f'found: "member-{member}"')
    time.sleep(1.2 * PATIENCE)
    assert tour.named_in("MISSING") == tour.named_in("found") == lost, tour.output(0)
    assert tour.named_in("signed out") == [1], tour.output(0)

    # They're lost again, and the guide's handset restarts before they're back.
    tour.switch_off(lost)
    for member in lost:
        tour.wait_for(0, f'MISSING: "member-{member}"', limit=alert_limit, times=2)
    tour.switch_off([0])
    tour.switch_on(0)
    tour.type(0, "roll")
    tour.wait_for(0, "roll: ", times=SIZE)
    assert tour.named_in("roll: missing") == lost, tour.output(0)

    for member in lost:
        tour.switch_on(member)
    for member in lost:
        tour.wait_for(0, f'found: "member-{member}"')
    assert tour.named_in("found") == lost, tour.output(0)

    dismiss(take_free_time(lost))
    tour.running[0].terminate()
    assert tour.running[0].wait(10) == 0


with tour:
    walk()
