#!/usr/bin/env python3
"""Stops a built handset while its paused terminal holds up the ending of free time."""
import os
import subprocess
import time

from handsets import PAUSE, Tour

GAIL = 0
ENDING = ["free time is over", "counting heads", "count: 0 of 0 here"]


def stop(tour):
    tour.running[GAIL].terminate()
    assert tour.running[GAIL].wait(10) == 0


def lines_at_next_start(tour):
    """Returns what Gail is shown between her first two lines and her first command's answer."""
    tour.switch_on(GAIL, stderr=subprocess.DEVNULL)
    tour.type(GAIL, "roll")
    tour.wait_for(GAIL, "roll: 0 besides you")
    stop(tour)
    return tour.output(GAIL).splitlines()[2:-1]


with Tour(1, 0.5) as tour:
    terminal = tour.switch_on_at_terminal(GAIL)
    os.write(terminal, b"free 5s\n")
    tour.read_until(GAIL, "left, given by")
    os.write(terminal, PAUSE)
    time.sleep(10)
    stop(tour)

    assert lines_at_next_start(tour) == ENDING, tour.output(GAIL)
    assert lines_at_next_start(tour) == [], tour.output(GAIL)
