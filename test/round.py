#!/usr/bin/env python3
"""Plans a large plant and many small ones with --round, and checks what is printed."""
import json
import random

from plants import MONTH, random_bad_day, random_plant
from printed import ORDERS, at, plan_and_check

assert plan_and_check(MONTH, "--round", "10") == 0

for seed in range(60):
    rng = random.Random(seed)
    plant = random_plant(rng)
    plant["start"] = at(minutes=-rng.randrange(60))
    for lot in plant["stock"]:
        lot["harvested"] = min(lot["harvested"], plant["start"])
    if seed >= 30:
        plant["bad_day"] = random_bad_day(rng, plant)
    options = ["--round", rng.choice(["5", "10", "15", "30"])]
    options += rng.choice([[], ["--order", rng.choice(ORDERS)]])
    try:
        plan_and_check(plant, *options)
    except AssertionError:
        print(json.dumps(plant), *options)
        raise
