#!/usr/bin/env python3
"""Slows built handsets' writes with strace: slow_writes.py [BEAT_MS [SECONDS_PER_WRITE]]."""
import os
import shutil
import subprocess
import sys
import time

from handsets import Tour

BEAT = int(sys.argv[1]) / 1000 if len(sys.argv) > 1 else 0.1
DELAY = sys.argv[2] if len(sys.argv) > 2 else "45"
GAIL, ANN, BO, CY, DI = range(5)


def skip(reason):
    with open(os.environ["SKIP_FILE"], "w") as file:
        file.write(reason)
    sys.exit(0)


def slow_down(tour, member, call, *only):
    tracer = tour.adopt(subprocess.Popen(
        ["strace", "-f", "-o", os.devnull, "-p", str(tour.running[member].pid),
         "-e", f"trace={call}", "-e", f"inject={call}:delay_enter={DELAY}s", *only],
        stderr=subprocess.PIPE))
    said = tracer.stderr.readline().decode()
    if "attached" not in said:
        skip(said)


if not shutil.which("strace"):
    skip("strace isn't installed")

with Tour(5, BEAT) as tour:
    for member in [GAIL, ANN, BO, DI]:
        tour.switch_on(member)
    for member in [ANN, BO, DI]:
        tour.wait_for(member, "you are on the tour")
    for member in [GAIL, BO]:
        slow_down(tour, member, "pwrite64")
    slow_down(tour, DI, "write", "-P", os.path.abspath(f"out-{DI}"))

    # Gail has Ann's loss to save, and both she and Bo have Cy's joining. Di has that to
    # print, and her output is a file.
    tour.switch_off([ANN])
    lost_at = time.monotonic()
    tour.switch_on(CY)
    asked = 0
    while time.monotonic() < lost_at + 80 * BEAT + 5:
        tour.type(GAIL, "roll")
        asked += 1
        tour.wait_for(GAIL, "besides you", limit=3, times=asked)
        time.sleep(0.5)
    assert tour.named_in("MISSING") == [ANN], tour.output(GAIL)

    time.sleep(60 * BEAT)
    assert tour.named_in("MISSING") == [ANN], tour.output(GAIL)
