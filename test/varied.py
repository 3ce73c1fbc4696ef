#!/usr/bin/env python3
"""Plans many small plants, with unsorted lists and many ties, and checks what is printed."""
import json
import random

from plants import random_bad_day, random_plant
from printed import ORDERS, plan_and_check

for seed in range(150):
    rng = random.Random(seed)
    plant = random_plant(rng)
    options = rng.choice([[], ["--order", rng.choice(ORDERS)]])
    if seed >= 100:
        plant["bad_day"] = random_bad_day(rng, plant)
    try:
        plan_and_check(plant, *options)
    except AssertionError:
        print(json.dumps(plant), *options)
        raise
