#!/usr/bin/env python3
"""Plans a busy harbor with and without an order a month ahead, which mustn't cost it any ice."""
import json
from pathlib import Path

from printed import plan_and_check

harbor = json.loads((Path(__file__).parent / "../examples/harbor.json").read_text())
next(order for order in harbor["orders"] if order["boat"] == "Onyame Ye")["blocks"] = 20
advance = {"boat": "Abotare", "departs": "2027-02-08 05:00", "can": "25kg", "blocks": 2}
bad_day = {"cuts_late_minutes": 60, "cooling_kw": 16, "spare_minutes": 15}

for plant, options in [(harbor, ["--round", "15"]), ({**harbor, "bad_day": bad_day}, [])]:
    alone = plan_and_check(plant, *options)
    assert plan_and_check({**plant, "orders": [*plant["orders"], advance]}, *options) <= alone
