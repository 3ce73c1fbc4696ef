#!/usr/bin/env python3
"""Plans a large plant for a bad day, and checks the rules against what is printed."""
from plants import MONTH
from printed import plan_and_check

bad_day = {"cuts_late_minutes": 30, "cooling_kw": 195, "spare_minutes": 15}
assert plan_and_check({**MONTH, "bad_day": bad_day}) == 0
