#!/usr/bin/env python3
"""Plans many small plants, with unsorted lists and many ties, and checks what is printed."""
import json
import random

from plants import random_bad_day, random_plant
from printed import ORDERS, at, plan_and_check


def random_order(rng):
    return rng.choice([[], ["--order", rng.choice(ORDERS)]])


def plain_case(rng, has_bad_day):
    plant = random_plant(rng)
    options = random_order(rng)
    if has_bad_day:
        plant["bad_day"] = random_bad_day(rng, plant)
    return plant, options


def round_case(rng, has_bad_day):
    """The plan starts at any minute of the hour."""
    plant = random_plant(rng)
    plant["start"] = at(minutes=-rng.randrange(60))
    for lot in plant["stock"]:
        lot["harvested"] = min(lot["harvested"], plant["start"])
    if has_bad_day:
        plant["bad_day"] = random_bad_day(rng, plant)
    return plant, ["--round", rng.choice(["5", "10", "15", "30"]), *random_order(rng)]


for make_case, has_bad_day, seeds in [
    (plain_case, False, range(100)),
    (plain_case, True, range(100, 150)),
    (round_case, False, range(30)),
    (round_case, True, range(30, 60)),
]:
    for seed in seeds:
        plant, options = make_case(random.Random(seed), has_bad_day)
        try:
            plan_and_check(plant, *options)
        except AssertionError:
            print(json.dumps(plant), *options)
            raise
