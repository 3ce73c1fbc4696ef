"""Runs the built program, and checks the rules with only the input file and what is printed."""
import json
import os
import re
import subprocess
from datetime import datetime, timedelta

ORIGIN = datetime(2027, 1, 8)
ORDERS = ["next-boat", "rotation", "biggest-first", "best-fit", "keep-full"]


def at(hours=0, minutes=0):
    return (ORIGIN + timedelta(hours=hours, minutes=minutes)).strftime("%Y-%m-%d %H:%M")


def minute(text):
    return (datetime.fromisoformat(text) - ORIGIN) // timedelta(minutes=1)


def table(output, title):
    section = next(part for part in output.split("\n\n") if part.startswith(title))
    return [re.split(r"  +", line) for line in section.splitlines()[2:]]


def block_kg(can):
    return can["width_mm"] * can["length_mm"] * can["depth_mm"] / 1e6


def dark_minutes(plant):
    spans = (range(minute(cut["from"]), minute(cut["to"])) for cut in plant["power_cuts"])
    return set().union(*spans)


def on_bad_day(plant):
    """The plant with its cuts stretched."""
    bad_day = plant.get("bad_day", {})
    cuts = [
        {
            "from": at(minutes=minute(cut["from"]) - bad_day.get("cuts_early_minutes", 0)),
            "to": at(minutes=minute(cut["to"]) + bad_day.get("cuts_late_minutes", 0)),
        }
        for cut in plant["power_cuts"]
        if cut["to"] > plant["start"]
    ]
    return {**plant, "power_cuts": cuts}


def check_hoist(plant, end_of_plan, output):
    """Returns each harvest's minute, size and number of blocks."""
    frames = {frame["name"]: frame for frame in plant["frames"]}
    is_empty = {name: frame["holds"] == "empty" for name, frame in frames.items()}
    dark = dark_minutes(plant) | dark_minutes(on_bad_day(plant))
    stopped = dark if plant["hoist"].get("needs_power", True) else set()
    free_from, harvests = minute(plant["start"]), []
    for start, end_time, job, name, cans, _ in table(output, "HOIST"):
        frame = frames[name]
        end = minute(start) + plant["hoist"][job + "_minutes"]
        assert free_from <= minute(start) and end <= end_of_plan
        assert at(minutes=end).endswith(end_time)
        assert stopped.isdisjoint(range(minute(start), end))
        assert cans == f"{frame['cans']} x {frame['can']}"
        assert job == ("refill" if is_empty[name] else "harvest")
        free_from, is_empty[name] = end, not is_empty[name]
        if job == "harvest":
            harvests.append([end, frame["can"], frame["cans"]])
    return harvests


def check_round_times(step, output):
    for start, *_ in table(output, "HOIST"):
        assert int(start[-2:]) % step == 0


def check_store(plant, end_of_plan, harvests, output):
    """Returns the number of blocks short."""
    life = 60 * plant.get("store", {}).get("keeps_hours", 12)
    stock = [[minute(lot["harvested"]), lot["can"], lot["blocks"]] for lot in plant.get("stock", [])]
    lots = sorted(stock + harvests)
    left = [blocks for _, _, blocks in lots]

    departures, short = [], 0
    for order in sorted(plant["orders"], key=lambda order: order["departs"]):
        departs, lacking = minute(order["departs"]), order["blocks"]
        for index, (made, can, _) in enumerate(lots):
            if can == order["can"] and made <= departs <= made + life:
                taken = min(lacking, left[index])
                left[index] -= taken
                lacking -= taken
        counts = [order["blocks"], order["blocks"] - lacking, lacking]
        departures.append([order["departs"], order["boat"], order["can"], *map(str, counts)])
        short += lacking
    assert table(output, "DEPARTURES") == departures

    columns = ["harvested", "sold", "stored", "melted"]
    books = {can["name"]: dict.fromkeys(columns, 0) for can in plant["cans"]}
    for (made, can, blocks), unsold in zip(lots, left):
        books[can]["harvested"] += blocks
        books[can]["sold"] += blocks - unsold
        books[can]["melted" if made + life < end_of_plan else "stored"] += unsold
    assert table(output, "BLOCKS") == [[can, *map(str, row.values())] for can, row in books.items()]
    assert ("WITH THE OPENING STOCK" in output) == bool(stock)
    return short


def check_spare_minutes(plant, output):
    """Each harvest has its row, and only a frame's opening ice can do without the spare minutes."""
    harvests = [[row[0], row[3]] for row in table(output, "HOIST") if row[2] == "harvest"]
    rows = table(output, "SPARE MINUTES")
    assert [row[:2] for row in rows] == harvests
    untouched = {frame["name"] for frame in plant["frames"] if frame["holds"] == "solid"}
    for start, name, *days in rows:
        elapsed = minute(start) - minute(plant["start"])
        for solid_for in days:
            if solid_for == "-":
                assert name in untouched
            else:
                assert plant["bad_day"].get("spare_minutes", 0) <= int(solid_for) < elapsed
        untouched.discard(name)


def check_electricity(plant, end_of_plan, section):
    """Each figure is printed to a tenth, so it may be off by half of that."""
    rounding = 0.0501
    figures = re.findall(r"\d+\.\d", section)
    total, compressor, agitator, hours = map(float, figures[:4])
    powered_hours = len(set(range(minute(plant["start"]), end_of_plan)) - dark_minutes(plant)) / 60
    electric_kw = plant["compressor"]["electric_kw"]
    assert hours <= powered_hours + rounding
    assert abs(compressor - hours * electric_kw) <= rounding * (1 + electric_kw)
    assert abs(agitator - powered_hours * plant["tank"].get("agitator_kw", 0.75)) <= rounding
    assert abs(total - compressor - agitator) <= 3 * rounding


def check_summary(plant, short, output):
    """The first two lines, and the chosen plan's row in the comparison, agree with the details."""
    heading, verdict = output.splitlines()[:2]
    rows = {row[0]: row[1:] for row in table(output, "HARVEST ORDERS")}
    blocks, kg, kwh, jobs, melted = rows[heading.split()[-1]]
    kg_by_size = {can["name"]: block_kg(can) for can in plant["cans"]}
    kg_short = sum(kg_by_size[row[2]] * int(row[5]) for row in table(output, "DEPARTURES"))
    assert int(blocks) == short and abs(int(kg) - kg_short) <= 0.501
    assert f"\n{kwh} kWh: " in output
    assert int(jobs) == len(table(output, "HOIST"))
    assert int(melted) == sum(int(row[4]) for row in table(output, "BLOCKS"))
    noun = "block" if short == 1 else "blocks"
    assert verdict == (f"SHORT by {short:,} {noun} ({kg} kg)." if short else "Every order is filled.")


def check_unused_cuts(plant, end_of_plan, output):
    """Under the verdict, the sheet names every cut that's outside the plan, and no other."""
    early = plant.get("bad_day", {}).get("cuts_early_minutes", 0)
    assert output.split("\n\n")[0].splitlines()[2:] == [
        f"Not used: the power cut from {cut['from']} to {cut['to']} is outside this plan."
        for cut in plant["power_cuts"]
        if cut["to"] <= plant["start"] or minute(cut["from"]) - early >= end_of_plan
    ]


def check_ranking(plant, order, output):
    """Plans are ranked by weight short, electricity and jobs, and the first is shown by default."""
    rows = table(output, "HARVEST ORDERS")
    assert sorted(row[0] for row in rows) == sorted(ORDERS)
    assert output.splitlines()[0].split()[-1] == (order or rows[0][0])

    # Weights are printed in whole kilograms, so they show a tie only if blocks weigh those too.
    shows_ties = all(block_kg(can).is_integer() for can in plant["cans"])
    costs = [list(map(float, row[2:5] if shows_ties else row[2:3])) for row in rows]
    assert costs == sorted(costs)


def plan_and_check(plant, *options):
    """Returns the number of blocks short."""
    ran = subprocess.run(
        [os.environ["PROGRAM"], *options], input=json.dumps(plant), text=True, capture_output=True
    )
    assert ran.stderr == "", ran.stderr
    assert not re.search(r"\b(nan|inf)", ran.stdout, re.IGNORECASE), ran.stdout

    end_of_plan = minute(max([plant["start"], *(order["departs"] for order in plant["orders"])]))
    harvests = check_hoist(plant, end_of_plan, ran.stdout)
    short = check_store(plant, end_of_plan, harvests, ran.stdout)
    electricity = ran.stdout.split("ELECTRICITY")[1:]
    assert len(electricity) == (2 if "bad_day" in plant else 1)
    check_electricity(plant, end_of_plan, electricity[0])
    if "bad_day" in plant:
        check_spare_minutes(plant, ran.stdout)
        check_electricity(on_bad_day(plant), end_of_plan, electricity[1])
    check_summary(plant, short, ran.stdout)
    check_unused_cuts(plant, end_of_plan, ran.stdout)
    given = dict(zip(options[::2], options[1::2]))
    check_ranking(plant, given.get("--order"), ran.stdout)
    if "--round" in given:
        check_round_times(int(given["--round"]), ran.stdout)
    assert ran.returncode == (1 if short else 0)
    return short
