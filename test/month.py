#!/usr/bin/env python3
"""Plans a month for 100 frames in three ways, and checks the rules against what is printed."""
from plants import plant_of
from printed import plan_and_check

# There are about 1,400 orders, and the plant is big enough to fill them.
month = plant_of(100, 12, [half / 2 for half in range(48, 1440)], 12)
bad_day = {"cuts_late_minutes": 30, "cooling_kw": 195, "spare_minutes": 15}

assert plan_and_check(month) == 0
assert plan_and_check(month, "--round", "10") == 0
assert plan_and_check({**month, "bad_day": bad_day}) == 0
