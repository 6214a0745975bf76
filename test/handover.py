#!/usr/bin/env python3
"""Hands a tour of built handsets from one guide to another: handover.py [SIZE [BEAT_MS]]."""
import sys
import time

from handsets import Tour

SIZE = int(sys.argv[1]) if len(sys.argv) > 1 else 22
BEAT = int(sys.argv[2]) / 1000 if len(sys.argv) > 2 else 0.2
GAIL, HAL = 0, 1
GUESTS, LATECOMERS = range(2, SIZE), range(SIZE, SIZE + 3)

with Tour(SIZE + 3, BEAT) as tour:
    tour.switch_on(GAIL)
    tour.switch_on(HAL, "--guide")
    for member in GUESTS:
        tour.switch_on(member)
    for member in [HAL, *GUESTS]:
        tour.wait_for(member, 'confirmed by "member-0"', limit=90)

    # Loopback has no range, so the group is off while Gail is away from it.
    tour.switch_off([HAL, *GUESTS])
    for member in LATECOMERS:
        tour.switch_on(member)
    for member in LATECOMERS:
        tour.wait_for(member, 'confirmed by "member-0"')
    tour.type(GAIL, "leave")
    tour.wait_for(GAIL, "you are signing out")
    tour.switch_off(LATECOMERS)
    time.sleep(25 * BEAT)

    tour.switch_on(HAL, "--guide")
    tour.wait_for(HAL, "listening")
    tour.wait_for(GAIL, 'you are signed out, confirmed by "member-1"', limit=60 * BEAT)
    tour.switch_off([GAIL, HAL])

    tour.switch_on(HAL, "--guide")
    for member in GUESTS:
        tour.switch_on(member)
    for member in LATECOMERS:
        tour.wait_for(HAL, f'MISSING: "member-{member}"', limit=30 + (64 + 2 * SIZE) * BEAT)
