"""Input files for the scripts."""
from printed import at


def plant_of(frames, cans, departures, blocks):
    return {
        "start": at(0),
        "tank": {"brine_litres": 700 * frames, "start_c": -10, "setpoint_c": -12},
        "compressor": {"cooling_kw": 2 * frames, "electric_kw": frames},
        "hoist": {"harvest_minutes": 3, "refill_minutes": 2},
        "cans": [{"name": "can", "width_mm": 150, "length_mm": 250, "depth_mm": 667}],
        "frames": [
            {"name": f"F{n}", "can": "can", "cans": cans, "holds": ["water", "empty"][n % 2]}
            for n in range(frames)
        ],
        "power_cuts": [{"from": at(day * 24 + 18), "to": at(day * 24 + 22)} for day in range(30)],
        "orders": [
            {"boat": "canoe", "departs": at(hour), "can": "can", "blocks": blocks}
            for hour in departures
        ],
    }


def random_plant(rng):
    def several(most):
        return range(rng.randint(0, most))

    def size():
        return rng.choice(["thin", "thick"])

    # Times fall on the half hour or a minute from it, so that they often meet or only just miss.
    def near(first_hour, last_hour):
        minutes = 30 * rng.randint(2 * first_hour, 2 * last_hour) + rng.choice([-1, 0, 0, 0, 1])
        return min(max(minutes, 60 * first_hour), 60 * last_hour)

    contents = ["empty", "water", "solid", {"ice_mm": 10}]
    departures = [near(0, 10) for _ in range(4)]
    cut_starts = [near(-2, 10) for _ in several(3)]
    return {
        "start": at(0),
        "tank": {
            "brine_litres": rng.choice([50, 2000]),
            "start_c": rng.choice([-15, -5, 5]),
            "setpoint_c": -15,
            "agitator_kw": rng.choice([0, 0.5, 2]),
        },
        "compressor": {"cooling_kw": rng.choice([0, 5, 20]), "electric_kw": rng.randint(1, 9)},
        "hoist": {
            "harvest_minutes": rng.choice([1, 15, 30]),
            "refill_minutes": rng.choice([1, 10, 30]),
            "needs_power": rng.choice([True, False]),
        },
        "store": {"keeps_hours": rng.randint(1, 6)},
        "cans": [
            {"name": "thin", "width_mm": 30, "length_mm": 200, "depth_mm": 500},
            {"name": "thick", "width_mm": 70, "length_mm": 200, "depth_mm": 500},
        ],
        "frames": [
            {"name": f"F{n}", "can": size(), "cans": rng.randint(1, 9), "holds": rng.choice(contents)}
            for n in several(5)
        ],
        "stock": [
            {"can": size(), "blocks": rng.randint(1, 9), "harvested": at(minutes=near(-4, 0))}
            for _ in several(4)
        ],
        "power_cuts": [
            {"from": at(minutes=start), "to": at(minutes=start + rng.choice([1, 30, 150]))}
            for start in cut_starts
        ],
        "orders": [
            {
                "boat": f"B{n}",
                "departs": at(minutes=rng.choice(departures)),
                "can": size(),
                "blocks": rng.randint(1, 9),
            }
            for n in several(8)
        ],
    }


def random_bad_day(rng, plant):
    choices = {
        "cuts_early_minutes": [0, 1, 30, 1440],
        "cuts_late_minutes": [0, 1, 30, 1440],
        "cooling_kw": [share * plant["compressor"]["cooling_kw"] for share in (0, 0.5, 1)],
        "water_c": [28, 35, 60],
        "spare_minutes": [0, 1, 30, 1440],
    }
    return {field: rng.choice(values) for field, values in choices.items() if rng.random() < 0.6}
