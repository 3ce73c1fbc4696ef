# Reviews

## 2027-01-08, at 0e92b41

One bug was found, and it's one of speed. No printed plan broke a rule.

### What was tried

- 392 random plants, with and without `--round` and a `bad_day`, under each harvest order. Each printed
  schedule was replayed in a separate simulation of the same model. The solid harvests, hoist times,
  brine, spare minutes, electricity, departures, books and exit codes all agreed, and `keep-full`
  never passed over a chance to start a job.
- 568 small plants, planned freely and then under stricter rules, to see if the search misses a plan.
- Repeated fields, a byte order mark, CR LF, UTF-16, a file cut short or doubled, the program's own
  output, odd numbers, times and options, the years 0 and 9999, and control characters in names.
- Plans of up to 170 days, 100 frames or 2,784 orders, with stores that keep ice for up to a month.

### Bugs

**1. A month's plan takes minutes if the store keeps ice for a week.** This is 100 frames, with a canoe
for 6 blocks every quarter of an hour, and a cold store:

    PYTHONPATH=test python3 -B -c 'import json, sys, plants
    plant = plants.plant_of(100, 12, [n / 4 for n in range(96, 2880)], 6)
    print(json.dumps({**plant, "store": {"keeps_hours": int(sys.argv[1])}}))' 168 > tmp/month.json
    time tmp/main tmp/month.json

- **Right answer:** a plan in about ten seconds, which is what README.md gives for a month for 100
  frames. With 12 in place of 168 it takes 12 s and fills every order, and ice that keeps longer only
  makes the orders easier to fill.
- **What it did:** it took 109 s on four cores, and 7 minutes of processor time. With 720 it took
  149 s. Every order is filled, with as many hoist jobs as at 12. The scripts' own `MONTH` goes from
  7 s to 13 s at 48 hours, and 55 s at 168. A month for 30 frames goes from 10 s to 31 s at 168.

### For the owner to decide

README.md or NOTES.md names each of these gaps, so none is counted as a bug.

1. **Should a power cut that's outside the plan get a warning?** In examples/harbor.json, type the
   first cut's year as 2026. The program says "Every order is filled", and puts four hoist jobs inside
   the real cut. Replayed with that cut, 9 of the 14 harvests have liquid cores, of up to 5.6 kg a can.
2. **Should a plan with no `bad_day` have some spare time, or say on the sheet that it has none?** If
   the harbor's cuts each last 30 minutes longer, 10 of its 14 harvests have liquid cores, of up to
   0.9 kg a can. With a `bad_day`, no day between the two left a core, in five such days for each of
   183 plants.
3. **Should the sheet say that a shortfall may be avoidable?** README.md warns most of long plans, but
   3 of the 568 small plants were short of more without `--round` than with it. This one is "SHORT by
   1 block" and exits with 1. With `--round 30` every order is filled, by a schedule that's just as
   valid without the option.

       {"start": "2027-01-08 00:00", "tank": {"brine_litres": 1200, "start_c": -12, "setpoint_c": -12},
        "compressor": {"cooling_kw": 5, "electric_kw": 4},
        "cans": [{"name": "c", "width_mm": 150, "length_mm": 250, "depth_mm": 667}],
        "frames": [{"name": "A", "can": "c", "cans": 12},
          {"name": "B", "can": "c", "cans": 6, "holds": {"ice_mm": 59}},
          {"name": "C", "can": "c", "cans": 12, "holds": "solid"},
          {"name": "D", "can": "c", "cans": 12, "holds": "water"}],
        "power_cuts": [{"from": "2027-01-08 00:00", "to": "2027-01-08 06:00"}],
        "orders": [{"boat": "1", "departs": "2027-01-08 10:30", "can": "c", "blocks": 9},
          {"boat": "2", "departs": "2027-01-08 16:00", "can": "c", "blocks": 6},
          {"boat": "3", "departs": "2027-01-08 22:00", "can": "c", "blocks": 3},
          {"boat": "4", "departs": "2027-01-09 02:30", "can": "c", "blocks": 3},
          {"boat": "5", "departs": "2027-01-09 10:30", "can": "c", "blocks": 5},
          {"boat": "6", "departs": "2027-01-09 12:00", "can": "c", "blocks": 11}]}

## 2027-01-08, at 4b35e2c

One bug was found: a sheet can have harvests that only waste ice. The code hasn't changed since the
review above, so its bug and its three questions are still open.

### What was tried

- 1,413 small plants, searched for jobs that serve no boat. The sheets that had one were replayed with
  and without it, in a separate simulation of the same model.
- 156 plants of the harbor's size, each planned again with one change: a spare frame, a colder store, a
  hand hoist, one order fewer, or one more a month ahead. Also 117 daily routines, for 4 to 28 days.
  Some that were filled for 4 days were short over 28. Whether any schedule fills those wasn't settled.
- 190 plants of up to 12 frames, with up to 100 canoes a day and 4 sizes. The slowest took 7 s.
- Repeated, split and reordered cuts, repeated and reordered orders, and cans turned sideways.
- Links, a folder, a slow pipe, closed streams, a full disk, deep nesting, one processor, other ways to
  write a time or a frame's contents, and names in Akan or that look like parts of the sheet.

### Bugs

**1. The sheet can tell the crew to harvest frames for no boat, and every block then melts.** It's
rare: 3 of the 1,413 plants had such a harvest. In this one, nothing at all is gained by it.

    {"start": "2027-01-08 06:00", "tank": {"brine_litres": 3000, "start_c": -10, "setpoint_c": -12},
     "compressor": {"cooling_kw": 8, "electric_kw": 3.5}, "store": {"keeps_hours": 4},
     "cans": [{"name": "25kg", "width_mm": 150, "length_mm": 250, "depth_mm": 667}],
     "frames": [{"name": "A", "can": "25kg", "cans": 12, "holds": "water"},
       {"name": "B", "can": "25kg", "cans": 6},
       {"name": "C", "can": "25kg", "cans": 20, "holds": "water"},
       {"name": "D", "can": "25kg", "cans": 12},
       {"name": "E", "can": "25kg", "cans": 12, "holds": "solid"}],
     "power_cuts": [{"from": "2027-01-09 16:00", "to": "2027-01-10 04:00"}],
     "orders": [{"boat": "1", "departs": "2027-01-08 15:00", "can": "25kg", "blocks": 7},
       {"boat": "2", "departs": "2027-01-08 20:00", "can": "25kg", "blocks": 17},
       {"boat": "3", "departs": "2027-01-08 22:00", "can": "25kg", "blocks": 11},
       {"boat": "4", "departs": "2027-01-09 22:00", "can": "25kg", "blocks": 4}]}

- **Right answer:** harvest E, and leave A and C solid in the tank. That's 27 blocks short and
  103.9 kWh, with 1 job and nothing melted. README.md says that the planner drops single jobs where
  that helps, and that fewer jobs win a tie. Delete the empty frame B, which the sheet never uses, and
  the program prints those very figures.
- **What it did:** it also harvests A at 07:16 and C at 12:34 on the 9th. The only boat left goes at
  22:00, and the store keeps ice for 4 hours, so all 32 blocks (800 kg) melt. The plan is still 27
  blocks short and 103.9 kWh, with 3 jobs. All four planned harvest orders show the same figures.

### For the owner to decide

These follow from what README.md or NOTES.md says, so none is counted as a bug.

1. **Should melted ice count against a plan?** The ranking ignores it, so a frame may be thrown away to
   save a little electricity. In the file above, set `keeps_hours` to 6 and use these lists. The sheet
   harvests A at 06:00 on the 9th, and all 20 blocks (500 kg) melt. Without that job the boats get the
   same ice, for 0.8 kWh more. A plan that fills every order was also seen to do this, for 0.1 kWh.

       "frames": [{"name": "A", "can": "25kg", "cans": 20, "holds": "water"},
         {"name": "B", "can": "25kg", "cans": 6, "holds": "solid"},
         {"name": "C", "can": "25kg", "cans": 6, "holds": "solid"},
         {"name": "D", "can": "25kg", "cans": 6, "holds": "water"},
         {"name": "E", "can": "25kg", "cans": 6, "holds": "water"}],
       "power_cuts": [{"from": "2027-01-08 22:00", "to": "2027-01-09 06:00"}],
       "orders": [{"boat": "1", "departs": "2027-01-08 15:00", "can": "25kg", "blocks": 11},
         {"boat": "2", "departs": "2027-01-08 22:00", "can": "25kg", "blocks": 8},
         {"boat": "3", "departs": "2027-01-09 19:00", "can": "25kg", "blocks": 5}]

2. **Should the sheet warn that it leaves the tank empty?** Plan examples/harbor.json only as far as
   the boat at 05:30 on the 9th, and all nine frames end up empty. A new plan from there, for the other
   five orders, is short by 24 blocks (900 kg). Planned together, they're all filled. NOTES.md has this
   rule, but README.md doesn't tell the user to enter the following day's boats too.
3. **Should a trace of thaw stop a solid frame from being harvested?** In examples/small.json, make all
   three frames `"solid"`, with `start_c` 0, no stock, a hand hoist, a cut from 00:00 to 12:00 on the
   8th, and one boat for 30 blocks at 07:00. It gets only 10, though the air can melt less than 5 kg of
   the 750 in the half hour that three harvests take. With `start_c` -0.2 it gets all 30.
4. **Should an advance order cost this week's boats their ice?** A longer plan is searched less. One
   more order, for 2 blocks a month ahead, raised the shortfall in 14 of the 156 plants. Four of those
   had filled every order, and the worst then left a boat on the third day 7 blocks short. A spare empty
   frame, which a plan could just ignore, raised it in 5, by up to 225 kg.
