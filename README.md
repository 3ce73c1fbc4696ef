# Block Ice Harvest Planner

This program plans the work of an ice house that makes block ice for fishing canoes. Cans of water hang
in rows, called frames, in one tank of chilled salt water, called brine. A hoist lifts one frame at a
time, either to harvest its blocks or to refill it. Every warm refill heats the brine and slows the
other frames, so the timing matters.

You describe your plant, the power cuts that you expect and the boats' orders in a file. The program,
which calls itself `iceplan`, grows the ice minute by minute. It then prints when to refill and harvest
each frame, how much electricity that takes, and whether any boat will be short.

## Making a plan

Run these two commands in this folder, to build the program and plan a small plant:

    stet build
    tmp/main examples/small.json

The second one prints this sheet:

    Ice plan for 2027-01-08 06:00 to 2027-01-09 05:00, by next-boat
    SHORT by 2 blocks (50 kg).

    HARVEST ORDERS, BEST FIRST
    Order          Blocks short  kg short   kWh  Hoist jobs  Melted
    next-boat                 2        50  51.0           3       2
    rotation                  2        50  51.0           3       2
    biggest-first             2        50  51.0           3       2
    best-fit                  2        50  51.0           3       2
    keep-full                 2        50  80.8           8       2

    HOIST SCHEDULE
    Start             End    Job      Frame  Cans       Brine °C
    2027-01-08 06:00  06:10  refill   B      10 x 25kg     -10.0
    2027-01-08 09:50  10:00  harvest  A      10 x 25kg     -10.3
    2027-01-08 17:15  17:25  harvest  B      10 x 25kg     -12.0

    DEPARTURES
    Departs           Boat           Can   Ordered  Loaded  Short
    2027-01-08 09:00  Sea Never Dry  25kg        6       4      2
    2027-01-08 17:00  Adom Wo Wim    25kg        8       8      0
    2027-01-09 05:00  Nyame Bekyere  25kg       10      10      0

    BLOCKS, WITH THE OPENING STOCK
    Can   Harvested  Sold  Stored  Melted
    25kg         24    22       0       2

    ELECTRICITY
    51.0 kWh: 36.8 for the compressor and 14.3 for the agitator.
    The compressor runs for 10.5 hours.
    The brine peaks at -8.7 °C and ends at -12.0 °C.

The second line is the verdict. Here the first boat is 2 blocks short, since it leaves before any frame
is solid. The first table compares five ways to choose the next frame, and the rest of the sheet is for
the best of them. The crew works from the hoist schedule.

The program exits with 0 if every order is filled, 1 if a boat is short, 2 for bad input, and 3 if the
output couldn't be written. A few days for a dozen frames takes up to a second or two, and a month for
100 frames takes up to about ten seconds.

## Describing your plant

Copy [examples/harbor.json](examples/harbor.json), which has two sizes of can and two power cuts, and
change it. Times are written `2027-01-08 05:30`. A field with a value in brackets can be left out, and
so can `hoist`, `store`, `stock`, `power_cuts` and `bad_day`. With no file named, the command reads
standard input.

| Part | Fields |
|-|-|
| `start` | When the plan begins. It ends when the last boat leaves. |
| `tank` | `brine_litres`; `start_c`, the brine now; `setpoint_c`, the thermostat; `water_c` (28) for refills; `air_c` (30); `leak_w_per_c` (30), heat from the air; `agitator_kw` (0.75); `stirred_w_per_m2_c` (120) and `still_w_per_m2_c` (60), heat transfer at a can's wall with the power on and off. The second can't be the higher. |
| `compressor` | `cooling_kw`, the heat that it removes, and `electric_kw`, what it draws while running |
| `hoist` | `harvest_minutes` (10) to lift and empty a frame; `refill_minutes` (10) to fill and lower it; `needs_power` (true), which is false for a hand-worked hoist that goes on in a power cut |
| `store` | `keeps_hours` (12), after which a harvested block is written off as melted |
| `cans` | Each size's `name`, inside `width_mm` and `length_mm`, and `depth_mm` of water |
| `frames` | Each one's `name`, `can` size, number of `cans`, and what it `holds` now (`"empty"`): `"water"`, `"solid"`, or the thickness on each wall, as in `{ "ice_mm": 40 }`, up to half the can's narrow side |
| `stock` | Ice already in the store: `can`, `blocks`, and when it was `harvested` |
| `power_cuts` | `from` and `to`. A cut that's outside the plan is named on the sheet, as below. |
| `orders` | `boat`, `departs`, `can` and `blocks`. A boat that wants two sizes has two orders. |
| `bad_day` | A worse day that the schedule also has to work on. See [Planning for a bad day](#planning-for-a-bad-day). |

**Enter the following days' boats too.** The planner freezes ice only for the orders in the file, so a
plan can end with every frame empty, and water takes many hours to freeze. Plan the harbor example
only as far as 05:30 on the 9th, and a new plan from there is 24 blocks short, though planned
together every order is filled. So plan again well before the last boat, with the later orders added.

## How the boats load

Ice in the store goes to the boat that leaves first, even if it gets only part of its order. Boats that
leave in the same minute load in the order that the file lists them. Each takes the oldest blocks first,
and only of the size that it ordered. A harvest that ends in the minute of departure is in time. A solid
frame isn't in the store yet, so the planner may keep it in the tank for a later boat.

## How the plan is chosen

A harvest order says which frame gets the hoist when several are waiting. The program makes a plan
under each of these five:

- `next-boat` takes the frame that the earliest boat needs.
- `rotation` takes the frame that has gone longest without being moved.
- `biggest-first` takes the frame that holds the most ice by weight.
- `best-fit` takes the frame whose number of cans is nearest to what its boat lacks.
- `keep-full` goes in rotation too, but harvests every frame once it's solid and then refills it,
  whatever the boats have ordered. This is the yardstick, which shows what happens with no planning.

The first four are the planned orders. For those, the program also searches for when to hold back
refills and harvests, and then moves or drops single jobs where that helps. The best plan is the one
with the fewest kilograms short, then the least electricity, then the fewest hoist jobs. It's the best
found, and a better one may exist. To see another harvest order's plan in full, name it:

    tmp/main examples/harbor.json --order keep-full

Under a planned order, some boat loads at least one block from every harvest, unless the boats would get
less ice by weight without it. ([Orders far ahead](#orders-far-ahead) add one more exception.) Ice that
no boat needs stays in the tank, even if lifting it would save electricity.

## How far to trust it

It's proved that no plan harvests a liquid core, gives the hoist two jobs at once, promises a boat ice
that isn't there, or loses a block from the books. It's only tested that the plan is a good one, that
the physics is right, and that your file is read and the sheet is printed correctly. The full lists are
under [What's proved](#whats-proved) and [What's only tested](#whats-only-tested).

All of that is about a model of your plant. Heat leaves through a can's four sides, across the growing
shell of ice. Ice thaws in brine above 0 °C, and must freeze again before it's harvested. The
compressor's capacity is the same at any brine temperature, and the hoist's own electricity isn't
counted.

**The model hasn't been compared with a real plant, and without a `bad_day` a plan has no spare time
built in.** Time one batch, and lower `stirred_w_per_m2_c` or `cooling_kw` if your ice is slower than
planned. Lower `still_w_per_m2_c` along with the stirred rate, and give both the same value if the tank
has no agitator.

## Special cases

### Planning for a bad day

An ordinary plan may harvest a frame in the minute that it turns solid, so power that comes back late
leaves liquid cores. To get one schedule that also works on a worse day, describe that day. The file
examples/harbor_bad_day.json is the harbor example with one more line:

    "bad_day": { "cuts_late_minutes": 60, "cooling_kw": 16, "spare_minutes": 15 },

On that day each cut lasts an hour longer, and the compressor removes 16 kW in place of 17 for the same
electricity. The same jobs are done in the same minutes on both days. A harvest starts only when its
frame has been solid for 15 minutes on each, and an electric hoist keeps out of the longer cuts. A
boat goes short rather than get ice that breaks these rules, though here every order is still filled.

A `bad_day` has these fields, and each can be left out. Its minutes are whole numbers from 0 to 1440.

| Field | What it says |
|-|-|
| `cuts_early_minutes` (0) | The power cuts begin this much earlier. |
| `cuts_late_minutes` (0) | The power cuts end this much later. |
| `cooling_kw` (the compressor's) | The compressor removes this much heat. It can't be more than usual. |
| `water_c` (the tank's) | Refills are this warm. They can't be colder than usual. |
| `spare_minutes` (0) | A frame has to be solid for this long before its harvest, on both days. |

The plan takes two or three times as long to make, or more if the bad day makes the orders hard to
fill. It shows the expected day as usual, and ends with two more sections:

    SPARE MINUTES
    Harvest           Frame  Expected day  Bad day
    2027-01-08 06:00  A                 -        -
    2027-01-08 08:47  B                17       15
    2027-01-08 14:15  G               211      201
    ...

    ELECTRICITY ON THE BAD DAY
    271.0 kWh: 241.7 for the compressor and 29.3 for the agitator.
    The compressor runs for 32.2 hours.
    The brine peaks at -3.3 °C and ends at -11.0 °C.

Each row says how long the frame had been solid when its harvest began. `-` means ever since the
start, and such a frame needn't wait.

**Just these two days are checked.** Any other, even one between them, may leave a liquid core.

### Round times

For a sheet that's easy to read against a wall clock, add `--round N`, where N is 5, 10, 15 or 30.
Any other value is refused. Every job then starts at a multiple of N minutes past the hour, whenever the
plan itself starts. With `tmp/main examples/harbor.json --round 15`, the schedule begins:

    Start             End    Job      Frame  Cans       Brine °C
    2027-01-08 06:00  06:10  refill   H      8 x 50kg      -11.0
    2027-01-08 06:15  06:30  harvest  A      12 x 25kg     -10.1
    2027-01-08 06:30  06:40  refill   A      12 x 25kg      -9.3

A job takes as long as before, so its End needn't be round, and the times in your file stay as they
are. The plan is made afresh with round times, so it may have other jobs, and every figure is for the
schedule as it's printed. That goes for all five harvest orders, and with `--order` or a `bad_day`.

The hoist starts at most one job in N minutes, so a busy plant may be short where it otherwise
wouldn't be. If so, try a smaller N.

### Power cuts outside the plan

A power cut is outside the plan if it has ended by the start, or begins as the last boat leaves or
later, unless its early start on the bad day reaches the plan. It changes neither the plan nor the
exit code. The sheet names it under the verdict, so that you can check its date:

    Not used: the power cut from 2026-01-08 18:00 to 2026-01-08 22:00 is outside this plan.

### Orders far ahead

A longer plan is searched less thoroughly. But where seven days or more pass between one boat and the
next, the boats before the first such gap are protected. These early boats are together short of no more
weight than if the later orders weren't in the file. That goes for each planned order, and with
`--round` or a `bad_day`. **A nearer order can still change what earlier boats get.**

- If `keep-full` ranks first, it's still the plan that's shown, and the early boats have no guarantee.
- A harvest that no boat loads from stays in the plan if the early boats would get less ice without it,
  even if later boats would gain as much.
- If the early boats would be short, they're also planned by themselves. The plan may then take over
  twice as long to make, as it does for a plant of dozens of frames that's far short of its orders.

## What's proved

A proof covers every plan that the program can make. These rules hold under all five harvest orders,
with or without `--round`, except where one says otherwise. The proofs are about the model of your
plant. They don't show that a plan fills the orders that it could, since a plan with no jobs would keep
every rule here.

- **No liquid core.** Ice reaches the store only as opening stock or from a harvest, and a frame is
  harvested only when it's solid. It's refilled between any two harvests, and fresh water never
  counts as ice. A frame starts out solid only if you enter it so, or its ice meets in the middle.
  With a bad day, a harvested frame has been solid on both days for the `spare_minutes`, or else ever
  since the start, and the plan's counts of spare minutes are exact.
  It's only tested that a frame which starts with `"water"` has each day's own water temperature.
- **Whole frames.** A harvest takes every can on its frame, and leaves the frame empty.
- **One hoist.** Jobs never overlap, and each takes its full time. An electric hoist never works in a
  power cut, even as the bad day stretches it. A frame is filled or emptied only by a job of its own,
  which is done on both days.
- **The books.** For each size, blocks harvested equal blocks sold, stored and melted.
- **No false promise.** Every boat loads in the minute that it leaves, and its blocks loaded and
  short add up to its order. Boats never load more of a size than has been harvested and hasn't
  melted. A boat is short only if it took every unmelted block of its size on the store's books.
  It's only tested that the oldest blocks go first, that none is written off early, and that a
  harvest which ends just as a boat leaves is in time for it.
- **Cold is never free.** The compressor takes out no more heat than its capacity, and none in a power
  cut. All of that heat is counted in its running time, which is never longer than the power has been
  on. In every minute of the plan, the brine and each can in it change only by the model's formula.
  The same goes for the bad day, with its own cuts, compressor and refill water.
  It's only tested that the formula itself neither makes nor loses heat.
- **Round times.** With `--round N`, every job starts at a multiple of N minutes past the hour.
  It's only tested that `keep-full` takes the first round time that it can.
- **Unused cuts.** A cut counts as outside the plan just when it takes none of the plan's time on either
  day. It's only tested that the sheet names those cuts.
- **No wasted harvest.** The search for each planned order ends with a plan in which leaving out any
  unsold harvest would give less ice to the boats, or to the early boats. Finding the unsold harvests,
  and redoing the schedule without one, are only tested.
- **The ranking.** Of the five plans, the one that's ranked first leaves the boats short of the least
  ice by weight. A plan is 0 blocks short if, and only if, every order is filled.

## What's only tested

- **Reading and printing.** Tests check that each field reaches the plant, and that boats which leave
  together keep the file's order. For 150 varied plants, a large one and 32 extreme ones, with and
  without bad days, a script works out the departures and the books from just the file and the
  printed hoist schedule, and compares every row. It does so with `--round` for the large one and 60
  varied ones, and checks each printed start.
- **The physics.** This says how much heat a can of water holds and how fast it freezes. Freezing times
  are compared with Plank's equation and a second simulation, on both days. Other tests count every
  joule, check that heat flows only from warm to cold, and check the kWh.
- **The search and the rest of the ranking.** A plan can be short when another schedule would fill
  the orders. That can happen with a few frames and two days, and is likelier over several weeks.
- **Protecting the early boats.** Generated plants are planned with and without orders beyond a week's
  gap, under each harvest order, with bad days and round times.
- **Speed with a cold store.** A script times a busy month with `keeps_hours` 12, 168 and 720, and two
  generated plants, to check that a colder store doesn't slow the search.
- **Whole sheets.** Tests compare sheets with saved copies, word for word, with and without a `bad_day`
  and `--round`. They also check that an empty `bad_day` changes no schedule.
- **Finishing without a crash.** It's proved that the planner never asks for a job that breaks a rule,
  but indexes and arithmetic may be checked at run time.

## Changing the program

[NOTES.md](NOTES.md) lists the rules that a change has to keep. To check a change, run `stet prove` and
then `stet test --scripts`. The code in src/ has three layers:

- **The model** is house.stet, with its tank, cans, compressor and shelves. Every schedule is made by
  calling a House's methods, so the claims on it hold whatever the search does. rules.stet spells
  those claims out.
- **The search** begins in planner.stet, which ranks the plans. For each harvest order, search.stet tunes
  the foreman's tactics (tuning.stet), changes single jobs (rework.stet) and leaves out unsold harvests
  (waste.stet). Each try is one run of trial.stet. Then early_boats.stet protects the early boats.
- **The command** is main.stet, which reads the file with input.stet and prints with report.stet.

The rules in src/rules.stet, the audit in src/audit.tests, `need_on_shelf` in src/foreman.tests and
test/printed.py resemble the code that they check. Keep them independent of it.
