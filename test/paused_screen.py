#!/usr/bin/env python3
"""Pauses a built handset's terminal with Ctrl-S: paused_screen.py [SIZE [BEAT_MS]]."""
import os
import signal
import subprocess
import sys
import time

from handsets import PAUSE, RESUME, Tour

SIZE = int(sys.argv[1]) if len(sys.argv) > 1 else 22
BEAT = int(sys.argv[2]) / 1000 if len(sys.argv) > 2 else 0.1
PATIENCE = 60 * BEAT
ALERT_LIMIT = 30 + 2 * PATIENCE + 2 * SIZE * BEAT
GAIL, HAL, ANN, BO, CY = range(5)


def alerts_about(member):
    words = [line.split(f': "member-{member}"')[0] for line in tour.output(GAIL).splitlines()]
    return [word for word in words if word in ("MISSING", "found", "signed out")]


with Tour(SIZE, BEAT) as tour:
    terminal = tour.switch_on_at_terminal(GAIL)
    tour.switch_on(HAL, "--guide")
    for member in range(ANN, SIZE):
        tour.switch_on(member)
    for member in range(1, SIZE):
        tour.read_until(GAIL, f'joined: "member-{member}"', ALERT_LIMIT)
        tour.wait_for(member, 'confirmed by "member-0"')

    # Ann's handset dies, Bo is lost and found, and Cy signs out, all behind many listings.
    os.write(terminal, PAUSE + b"roll\n" * 50)
    tour.switch_off([ANN])
    tour.running[BO].send_signal(signal.SIGSTOP)
    tour.wait_for(HAL, "MISSING", limit=ALERT_LIMIT, times=2)
    time.sleep(PATIENCE / 2)
    tour.running[BO].send_signal(signal.SIGCONT)
    tour.wait_for(HAL, "found")
    time.sleep(PATIENCE / 2)
    tour.type(CY, "leave")
    tour.wait_for(CY, 'signed out, confirmed by "member-0"')

    os.write(terminal, RESUME + b"join\n")
    tour.read_until(GAIL, "nothing changed", ALERT_LIMIT)
    assert alerts_about(ANN) == ["MISSING"], alerts_about(ANN)
    assert alerts_about(BO) == ["MISSING", "found"] and alerts_about(CY) == ["signed out"]
    assert tour.output(GAIL).index("found") < tour.output(GAIL).index("signed out")
    assert tour.named_in("MISSING", HAL) == [ANN, BO], tour.output(HAL)
    listed = tour.output(GAIL).count("roll: ") - tour.output(GAIL).count("besides you")
    cut_short = tour.output(GAIL).count("roll: cut short")
    assert listed == (50 - cut_short) * (SIZE - 1) + cut_short, (listed, cut_short)

    # She's switched off while a `found` is held up, and is shown it when she starts again.
    os.write(terminal, PAUSE)
    tour.switch_on(ANN)
    tour.wait_for(ANN, 'confirmed by "member-0"')
    time.sleep(5 * BEAT)
    tour.running[GAIL].terminate()
    tour.running[GAIL].wait(10)
    terminal = tour.switch_on_at_terminal(GAIL)
    tour.read_until(GAIL, f'found: "member-{ANN}"', ALERT_LIMIT)

    # With her output closed, she still confirms a guest.
    tour.switch_off([GAIL])
    tour.switch_on(GAIL, stdout=subprocess.PIPE)
    tour.running[GAIL].stdout.close()
    tour.type(GAIL, "roll")
    tour.type(CY, "join")
    tour.wait_for(CY, 'on the tour, confirmed by "member-0"', times=2)
