# Notes

## Rules that must always hold
- **No liquid core.** A block with a liquid core never fills an order. With a bad day, no printed
  harvest has a liquid core, or less than its spare time, on either day.
- **Whole frames.** The cans on a frame are lifted together.
- **One hoist.** The hoist moves one frame at a time. An electric hoist starts no job that a power cut
  would interrupt, on either day.
- **The books.** Blocks harvested always equal blocks sold, stored and written off as melted.
- **No false promise.** No boat is promised ice that won't be in the store when it leaves, and every
  block that it doesn't get is shown as a shortfall.
- **Cold is never free.** The heat of every refill goes into the brine, and the compressor takes out no
  more than its capacity, and nothing in a power cut.
- **Round times.** With `--round N`, every job on the sheet starts at a multiple of N minutes past the
  hour, whenever the plan starts, even if a boat then goes short.
- **Unused cuts.** The sheet names every power cut that's outside the plan, and no other.
- **No wasted harvest.** Under the four planned harvest orders, some boat loads a block from every
  harvest, unless the boats, or just the early boats, would get less ice by weight without it. Saving
  electricity is no reason to keep one.
- **The early boats.** Orders beyond the first gap of seven days or more between two boats never cost
  the boats before it ice, by their total weight, under each of the four planned harvest orders. The
  wait for the first boat isn't a gap, and the boats between two gaps aren't protected.

## Other rules
- A stored block sells as a whole one up to and including the last minute of its life in the store.
- The store has room for any number of blocks. Opening stock counts as harvested in the books, and
  ice that's still in the tank isn't in them.
- A harvested frame waits empty, out of the brine, until its refill.
- No job starts that would end after the last boat leaves.
- Power cuts may overlap. A cut also stops the agitator, which otherwise always runs.
- The same input always gives the same plan. A plant with more frames is searched less thoroughly.
- To see whether the boats need an unsold harvest, it's left out along with its frame's next refill,
  and any other job that then can't start on time waits until it can.
- A planned order that ranks first gives the early boats as much ice as the best of the five plans for
  them alone. To do so, it may follow another harvest order until they've left.
- The input is refused if it has an unknown field, a `null`, a number far outside any real plant's
  range, a boat that leaves before the start, or stock harvested after it. A wait of over 180 days for
  the first boat, or between two boats, is refused as a mistyped date.
- Two cans, or two frames, are refused if their names differ only in stray spaces or unprintable
  characters, or not at all. Capitals count.

With a `bad_day`:
- Each of the two days lasts the whole plan. They differ only in the power cuts, the heat that the
  compressor removes and the water's temperature.
- Every cut is stretched on the bad day, even back past the start, except one that has ended by then.
- The count of spare minutes is 0 in a frame's first solid minute, and thawing restarts it.
- `keep-full` waits for the spare minutes too, and harvests as soon as they allow.
- The ranking and the exit code are those of the expected day.
