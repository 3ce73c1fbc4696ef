#!/usr/bin/env python3
"""Plans a busy harbor with and without an order a month ahead, which mustn't cost it any ice."""
import json
from pathlib import Path

from printed import plan_and_check

here = Path(__file__).parent
harbor = json.loads((here / "advance_order.json").read_text())
bad_day = json.loads((here / "../examples/harbor_bad_day.json").read_text())["bad_day"]

for plant, options in [(harbor, ["--round", "15"]), ({**harbor, "bad_day": bad_day}, [])]:
    *early_orders, _advance_order = plant["orders"]
    alone = plan_and_check({**plant, "orders": early_orders}, *options)
    assert plan_and_check(plant, *options) <= alone
