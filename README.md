# Block Ice Harvest Planner

`iceplan` tells an ice house when to refill and harvest each frame of cans, so that solid blocks are
ready when the canoes leave. It grows the ice minute by minute in one shared tank of brine, compares
five harvest orders, and prints the best hoist schedule with its electricity and any shortfall.

Build it with `stet build`, and then:

    tmp/main examples/small.json
    tmp/main examples/harbor.json                      # two can sizes and two power cuts
    tmp/main examples/harbor.json --order keep-full    # the same days with no planning
    tmp/main examples/harbor.json --round 15           # every job starts on a quarter hour

The first prints:

    Ice plan for 2027-01-08 06:00 to 2027-01-09 05:00, by next-boat
    SHORT by 2 blocks (50 kg).

    HARVEST ORDERS, BEST FIRST
    Order          Blocks short  kg short   kWh  Hoist jobs  Melted
    next-boat                 2        50  51.0           3       2
    rotation                  2        50  51.0           3       2
    biggest-first             2        50  51.0           3       2
    best-fit                  2        50  51.0           3       2
    keep-full                 2        50  80.8           8       2

    HOIST SCHEDULE
    Start             End    Job      Frame  Cans       Brine °C
    2027-01-08 06:00  06:10  refill   B      10 x 25kg     -10.0
    2027-01-08 09:50  10:00  harvest  A      10 x 25kg     -10.3
    2027-01-08 17:15  17:25  harvest  B      10 x 25kg     -12.0

    DEPARTURES
    Departs           Boat           Can   Ordered  Loaded  Short
    2027-01-08 09:00  Sea Never Dry  25kg        6       4      2
    2027-01-08 17:00  Adom Wo Wim    25kg        8       8      0
    2027-01-09 05:00  Nyame Bekyere  25kg       10      10      0

    BLOCKS, WITH THE OPENING STOCK
    Can   Harvested  Sold  Stored  Melted
    25kg         24    22       0       2

    ELECTRICITY
    51.0 kWh: 36.8 for the compressor and 14.3 for the agitator.
    The compressor runs for 10.5 hours.
    The brine peaks at -8.7 °C and ends at -12.0 °C.

It exits with 0 if every order is filled, 1 if a boat is short, 2 for bad input, and 3 if the output
couldn't be written. A few days for a dozen frames takes a second or two, and a month for 100 frames
about ten seconds.

## The input

Copy [examples/harbor.json](examples/harbor.json) and change it. Times are written
`2027-01-08 05:30`. A field with a value in brackets can be left out, and so can `hoist`, `store`,
`stock`, `power_cuts` and `bad_day`. With no file named, the command reads standard input.

| Part | Fields |
|-|-|
| `start` | When the plan begins. It ends when the last boat leaves. |
| `tank` | `brine_litres`; `start_c`, the brine now; `setpoint_c`, the thermostat; `water_c` (28) for refills; `air_c` (30); `leak_w_per_c` (30), heat from the air; `agitator_kw` (0.75); `stirred_w_per_m2_c` (120) and `still_w_per_m2_c` (60), heat transfer at a can's wall with the power on and off. The second can't be the higher. |
| `compressor` | `cooling_kw`, the heat that it removes, and `electric_kw`, what it draws while running |
| `hoist` | `harvest_minutes` (10) to lift and empty a frame; `refill_minutes` (10) to fill and lower it; `needs_power` (true) |
| `store` | `keeps_hours` (12), after which a harvested block is written off as melted |
| `cans` | Each size's `name`, inside `width_mm` and `length_mm`, and `depth_mm` of water |
| `frames` | Each one's `name`, `can` size, number of `cans`, and what it `holds` now (`"empty"`): `"water"`, `"solid"`, or the thickness on each wall, as in `{ "ice_mm": 40 }`, up to half the can's narrow side |
| `stock` | Ice already in the store: `can`, `blocks`, and when it was `harvested` |
| `power_cuts` | `from` and `to`. A cut outside the plan is ignored with no warning, so check its date. |
| `orders` | `boat`, `departs`, `can` and `blocks`. A boat that wants two sizes has two orders. |
| `bad_day` | `cuts_early_minutes` (0) and `cuts_late_minutes` (0), by which every cut begins earlier and ends later; `cooling_kw` (the compressor's), no higher than that; `water_c` (the tank's), no lower than that; `spare_minutes` (0). Minutes are whole numbers from 0 to 1440. |

## Round times

For a sheet that's easy to read against a wall clock, add `--round N`, where N is 5, 10, 15 or 30.
Every job then starts at a multiple of N minutes past the hour, whenever the plan itself starts. With
`--round 15`, the harbor's schedule begins:

    Start             End    Job      Frame  Cans       Brine °C
    2027-01-08 06:00  06:10  refill   H      8 x 50kg      -11.0
    2027-01-08 06:15  06:30  harvest  A      12 x 25kg     -10.1
    2027-01-08 06:30  06:40  refill   A      12 x 25kg      -9.3

A job takes as long as before, so its End needn't be round, and the times in your file stay as they
are. The plan is made afresh with round times, so it may have other jobs, and every figure is for the
schedule as it's printed. That goes for all five harvest orders, and with `--order` or a `bad_day`.

The hoist starts at most one job in N minutes, so a busy plant may be short where it otherwise
wouldn't be. If so, try a smaller N.

## Planning for a bad day

An ordinary plan may harvest a frame in the minute that it turns solid, so power that comes back late
leaves liquid cores. To get one schedule that also works on a worse day, describe that day. Add this
line to examples/harbor.json, above `"orders"`:

    "bad_day": { "cuts_late_minutes": 60, "cooling_kw": 16, "spare_minutes": 15 },

On that day each cut lasts an hour longer, and the compressor removes 16 kW in place of 17 for the same
electricity. The same jobs are done in the same minutes on both days. A harvest starts only when its
frame has been solid for 15 minutes on each, and an electric hoist keeps out of the longer cuts. A
boat goes short rather than get ice that breaks these rules, though here every order is still filled.

The plan takes two or three times as long to make, or more if the bad day makes the orders hard to
fill. It shows the expected day as usual, and ends with two more sections:

    SPARE MINUTES
    Harvest           Frame  Expected day  Bad day
    2027-01-08 06:00  A                 -        -
    2027-01-08 08:47  B                17       15
    2027-01-08 14:15  G               211      201
    ...

    ELECTRICITY ON THE BAD DAY
    271.0 kWh: 241.7 for the compressor and 29.3 for the agitator.
    The compressor runs for 32.2 hours.
    The brine peaks at -3.3 °C and ends at -11.0 °C.

Each row says how long the frame had been solid when its harvest began. `-` means ever since the
start, and such a frame needn't wait.

**Just these two days are checked.** Any other, even one between them, may leave a liquid core.

## Harvest orders

When several frames are waiting for the hoist, it goes to:

- `next-boat`: the one that the earliest boat needs.
- `rotation`: the one that has gone longest without being moved.
- `biggest-first`: the one that holds the most ice by weight.
- `best-fit`: the one whose number of cans is nearest to what its boat lacks.
- `keep-full`: as in rotation, but every frame is harvested once it's solid and then refilled,
  whatever the boats have ordered. This is the yardstick.

For the first four, the planner also searches for when to hold back refills and harvests, and then
moves or drops single jobs where that helps. The best plan is the one with the fewest kilograms short,
then the least electricity, then the fewest hoist jobs. It's the best found, and a better one may exist.

## How far to trust it

Heat leaves through a can's four sides, across the growing shell of ice. The compressor's capacity is
the same at any brine temperature, and the hoist's own electricity isn't counted. **The model hasn't
been compared with a real plant, and without a `bad_day` a plan has no spare time built in.** Time one
batch, and lower `stirred_w_per_m2_c` or `cooling_kw` if your ice is slower than planned. Lower
`still_w_per_m2_c` along with the stirred rate, and give both the same value if the tank has no agitator.

### What's proved

The proofs cover every plan for every file that's accepted. They begin with the plant as it was read,
and end with the plan before it's printed. None rests on a check of its rule at run time. The numbers
are those of the rules in [NOTES.md](NOTES.md).

1. **No liquid core.** Ice reaches the store only as opening stock or from a harvest, and a frame is
   harvested only if the model's count of its heat in the tank, in that minute, says that it's solid.
   There's a refill between any two harvests of a frame, and fresh water never counts as ice. A frame
   starts out solid only if it's entered so, or its shells meet.
   With a bad day, the frame is solid in that day's tank too, and on both days it was solid in each
   of the `spare_minutes` before the harvest, or else ever since the start. The spare minutes that
   the plan records are exact.
   How much heat a can of water holds, and how fast it freezes, is only tested. So is that a frame
   which starts with water has each day's own.
2. **Whole frames.** A harvest takes every can on its frame, and leaves the frame empty.
3. **One hoist.** Jobs never overlap, and an electric hoist's jobs never overlap a power cut, as it's
   entered or as the bad day stretches it. A job takes its full time, and a frame goes from empty to
   full, or back, only by a job of its own, on both days at once.
4. **The books.** For each size, blocks harvested equal blocks sold, stored and melted.
5. **No false promise.** Every order has a sale, made in the minute that its boat leaves, whose blocks
   loaded and short add up to the order. The boats that leave in any stretch of time load no more
   blocks of a size than were harvested by its end and still unmelted at its start. A boat is short
   only if it took all the blocks of its size that the store counts as unmelted.
   That the oldest go first, and that none is written off early, is only tested.
6. **Cold is never free.** The tank runs once for each minute of the plan. In a minute the compressor
   takes out no more than its capacity, and nothing in a power cut. All that it takes out is counted
   in its running time, which is never longer than the power has been on. The brine's temperature
   changes only by the model's formula for a minute, which counts every can that's in it. A can
   loses only what that formula passes to the brine. All of this holds on the bad day too, with its
   own cuts and compressor, and a refill has that day's water.
   The claim restates the formula, so that it neither makes nor loses heat is only tested.

**Round times** (rule 8). In a plan that's made with rounding, every job starts at a multiple of N
minutes past the hour, under all five harvest orders. All of the above holds for such a plan too.
That `--round` reaches the planner is only tested, and so is that `keep-full` takes the first round
time that it can.

Of the five plans, none is short of less ice by weight than the one that's ranked first. A plan's
shortfall is zero just when every order is filled.

### What's only tested

- **Reading and printing.** Tests check that each field reaches the plant, and that boats which leave
  together keep the file's order. For 150 varied plants, a large one and 32 extreme ones, with and
  without bad days, a script works out the departures and the books from just the file and the
  printed hoist schedule, and compares every row. It does so with `--round` for the large one and 60
  varied ones, and checks each printed start.
- **The physics.** Freezing times are compared with Plank's equation and a second simulation, on
  both days. Other tests count every joule, check that heat flows only from warm to cold, and check
  the kWh.
- **The search,** and the rest of the ranking. A shortfall doesn't show that no schedule could fill
  the orders, least of all in a plan of several weeks.
- **That a plan with no bad day, or no rounding, is as it was** (rules 7 and 9). Tests keep two plans
  with neither word for word, and seven with just a bad day. They also check that an empty `bad_day`
  changes no schedule. The speed was measured by hand.
- **That the program always finishes without a crash.** It's proved that the planner never asks for a
  job that breaks a rule, but indexes and arithmetic may be checked at run time.
