#!/usr/bin/env python3
"""Plans busy plants with stores that keep ice for longer, which mustn't make them slow."""
import random
import resource

from plants import plant_of
from printed import plan_and_check


def seconds_to_fill(plant, keeps_hours):
    """This is processor time, which depends little on what else the machine is running."""
    before = resource.getrusage(resource.RUSAGE_CHILDREN).ru_utime
    assert plan_and_check({**plant, "store": {"keeps_hours": keeps_hours}}) == 0
    return resource.getrusage(resource.RUSAGE_CHILDREN).ru_utime - before


def check_no_slower(frames, days, blocks, *keeps_hours):
    """From the second day on, a canoe leaves every quarter of an hour."""
    plant = plant_of(frames, 12, [quarter / 4 for quarter in range(96, 96 * days)], blocks)
    usual = seconds_to_fill(plant, 12)
    for hours in keeps_hours:
        seconds = seconds_to_fill(plant, hours)
        assert seconds <= 2 * usual, f"{frames} frames, {hours} hours: {seconds:.1f} s, not {usual:.1f}"


for seed in range(2):
    rng = random.Random(seed)
    frames = rng.randint(60, 100)
    check_no_slower(frames, rng.randint(15, 30), frames // 20, rng.randint(100, 1000))

check_no_slower(100, 30, 6, 168, 720)
