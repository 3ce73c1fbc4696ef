# Reviews

## 2027-01-08, at 0e92b41

One bug was found, and it's one of speed. No printed plan broke a rule.

### What was tried

- 392 random plants, with and without `--round` and a `bad_day`, under each harvest order. Each printed
  schedule was replayed in a separate simulation of the same model. The solid harvests, hoist times,
  brine, spare minutes, electricity, departures, books and exit codes all agreed, and `keep-full`
  never passed over a chance to start a job.
- 568 small plants, planned freely and then under stricter rules, to see if the search misses a plan.
- Repeated fields, a byte order mark, CR LF, UTF-16, a file cut short or doubled, the program's own
  output, odd numbers, times and options, the years 0 and 9999, and control characters in names.
- Plans of up to 170 days, 100 frames or 2,784 orders, with stores that keep ice for up to a month.

### Bugs

**1. A month's plan takes minutes if the store keeps ice for a week.** This is 100 frames, with a canoe
for 6 blocks every quarter of an hour, and a cold store:

    PYTHONPATH=test python3 -B -c 'import json, sys, plants
    plant = plants.plant_of(100, 12, [n / 4 for n in range(96, 2880)], 6)
    print(json.dumps({**plant, "store": {"keeps_hours": int(sys.argv[1])}}))' 168 > tmp/month.json
    time tmp/main tmp/month.json

- **Right answer:** a plan in about ten seconds, which is what README.md gives for a month for 100
  frames. With 12 in place of 168 it takes 12 s and fills every order, and ice that keeps longer only
  makes the orders easier to fill.
- **What it did:** it took 109 s on four cores, and 7 minutes of processor time. With 720 it took
  149 s. Every order is filled, with as many hoist jobs as at 12. The scripts' own `MONTH` goes from
  7 s to 13 s at 48 hours, and 55 s at 168. A month for 30 frames goes from 10 s to 31 s at 168.

### For the owner to decide

README.md or NOTES.md names each of these gaps, so none is counted as a bug.

1. **Should a power cut that's outside the plan get a warning?** In examples/harbor.json, type the
   first cut's year as 2026. The program says "Every order is filled", and puts four hoist jobs inside
   the real cut. Replayed with that cut, 9 of the 14 harvests have liquid cores, of up to 5.6 kg a can.
2. **Should a plan with no `bad_day` have some spare time, or say on the sheet that it has none?** If
   the harbor's cuts each last 30 minutes longer, 10 of its 14 harvests have liquid cores, of up to
   0.9 kg a can. With a `bad_day`, no day between the two left a core, in five such days for each of
   183 plants.
3. **Should the sheet say that a shortfall may be avoidable?** README.md warns most of long plans, but
   3 of the 568 small plants were short of more without `--round` than with it. This one is "SHORT by
   1 block" and exits with 1. With `--round 30` every order is filled, by a schedule that's just as
   valid without the option.

       {"start": "2027-01-08 00:00", "tank": {"brine_litres": 1200, "start_c": -12, "setpoint_c": -12},
        "compressor": {"cooling_kw": 5, "electric_kw": 4},
        "cans": [{"name": "c", "width_mm": 150, "length_mm": 250, "depth_mm": 667}],
        "frames": [{"name": "A", "can": "c", "cans": 12},
          {"name": "B", "can": "c", "cans": 6, "holds": {"ice_mm": 59}},
          {"name": "C", "can": "c", "cans": 12, "holds": "solid"},
          {"name": "D", "can": "c", "cans": 12, "holds": "water"}],
        "power_cuts": [{"from": "2027-01-08 00:00", "to": "2027-01-08 06:00"}],
        "orders": [{"boat": "1", "departs": "2027-01-08 10:30", "can": "c", "blocks": 9},
          {"boat": "2", "departs": "2027-01-08 16:00", "can": "c", "blocks": 6},
          {"boat": "3", "departs": "2027-01-08 22:00", "can": "c", "blocks": 3},
          {"boat": "4", "departs": "2027-01-09 02:30", "can": "c", "blocks": 3},
          {"boat": "5", "departs": "2027-01-09 10:30", "can": "c", "blocks": 5},
          {"boat": "6", "departs": "2027-01-09 12:00", "can": "c", "blocks": 11}]}
