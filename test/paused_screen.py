#!/usr/bin/env python3
"""Pauses a built handset's terminal with Ctrl-S: paused_screen.py [SIZE [BEAT_MS]]."""
import os
import pty
import select
import signal
import subprocess
import sys
import time

from handsets import Tour

SIZE = int(sys.argv[1]) if len(sys.argv) > 1 else 22
BEAT = int(sys.argv[2]) / 1000 if len(sys.argv) > 2 else 0.1
PATIENCE = 60 * BEAT
ALERT_LIMIT = 30 + 2 * PATIENCE + 2 * SIZE * BEAT
GAIL, HAL, ANN, BO, CY = range(5)
PAUSE, RESUME = b"\x13", b"\x11"


def switch_on_at_terminal(tour):
    ours, hers = pty.openpty()
    tour.switch_on(GAIL, stdin=hers, stdout=hers, stderr=hers)
    os.close(hers)
    return ours


def read_until(terminal, text):
    """Adds what the terminal shows to Gail's output."""
    deadline = time.monotonic() + ALERT_LIMIT
    while text not in tour.output(GAIL):
        assert time.monotonic() < deadline, f"Gail never saw {text}:\n{tour.output(GAIL)[-2000:]}"
        if select.select([terminal], [], [], 0.1)[0]:
            with open(f"out-{GAIL}", "ab") as out:
                out.write(os.read(terminal, 1 << 16))


def alerts_about(member):
    words = [line.split(f': "member-{member}"')[0] for line in tour.output(GAIL).splitlines()]
    return [word for word in words if word in ("MISSING", "found", "signed out")]


with Tour(SIZE, BEAT) as tour:
    terminal = switch_on_at_terminal(tour)
    tour.switch_on(HAL, "--guide")
    for member in range(ANN, SIZE):
        tour.switch_on(member)
    for member in range(1, SIZE):
        read_until(terminal, f'joined: "member-{member}"')
        tour.wait_for(member, 'confirmed by "member-0"')

    # Ann's handset dies, Bo is lost and found, and Cy signs out, all behind many listings.
    os.write(terminal, PAUSE + b"roll\n" * 50)
    tour.switch_off([ANN])
    tour.running[BO].send_signal(signal.SIGSTOP)
    tour.wait_for(HAL, "MISSING", limit=ALERT_LIMIT, times=2)
    time.sleep(PATIENCE / 2)
    tour.running[BO].send_signal(signal.SIGCONT)
    tour.wait_for(HAL, "found")
    time.sleep(PATIENCE / 2)
    tour.type(CY, "leave")
    tour.wait_for(CY, 'signed out, confirmed by "member-0"')

    os.write(terminal, RESUME + b"join\n")
    read_until(terminal, "nothing changed")
    assert alerts_about(ANN) == ["MISSING"], alerts_about(ANN)
    assert alerts_about(BO) == ["MISSING", "found"] and alerts_about(CY) == ["signed out"]
    assert tour.output(GAIL).index("found") < tour.output(GAIL).index("signed out")
    assert tour.named_in("MISSING", HAL) == [ANN, BO], tour.output(HAL)
    listed = tour.output(GAIL).count("roll: ") - tour.output(GAIL).count("besides you")
    cut_short = tour.output(GAIL).count("roll: cut short")
    assert listed == (50 - cut_short) * (SIZE - 1) + cut_short, (listed, cut_short)

    # She's switched off while a `found` is held up, and is shown it when she starts again.
    os.write(terminal, PAUSE)
    tour.switch_on(ANN)
    tour.wait_for(ANN, 'confirmed by "member-0"')
    time.sleep(5 * BEAT)
    tour.running[GAIL].terminate()
    tour.running[GAIL].wait(10)
    terminal = switch_on_at_terminal(tour)
    read_until(terminal, f'found: "member-{ANN}"')

    # With her output closed, she still confirms a guest.
    tour.switch_off([GAIL])
    tour.switch_on(GAIL, stdout=subprocess.PIPE)
    tour.running[GAIL].stdout.close()
    tour.type(GAIL, "roll")
    tour.type(CY, "join")
    tour.wait_for(CY, 'on the tour, confirmed by "member-0"', times=2)
