#!/usr/bin/env python3
"""Plans a busy month with stores that keep ice for longer, which mustn't make it slow."""
import resource

from plants import plant_of
from printed import plan_and_check

# 100 frames, and a canoe for 6 blocks every quarter of an hour.
CANOES = plant_of(100, 12, [quarter / 4 for quarter in range(96, 2880)], 6)


def seconds_to_fill(keeps_hours):
    """This is processor time, which depends little on what else the machine is running."""
    before = resource.getrusage(resource.RUSAGE_CHILDREN).ru_utime
    assert plan_and_check({**CANOES, "store": {"keeps_hours": keeps_hours}}) == 0
    return resource.getrusage(resource.RUSAGE_CHILDREN).ru_utime - before


usual = seconds_to_fill(12)
for hours in (168, 720):
    seconds = seconds_to_fill(hours)
    assert seconds <= 2 * usual, f"{seconds:.0f} s with keeps_hours {hours}, and {usual:.0f} s with 12"
