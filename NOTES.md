# Notes

## Open questions
- **Does the hoist work in a power cut?** Taken as no, unless the file says that it's hand-worked.
- **When has a stored block melted?** Taken as a fixed number of hours after its harvest, which the
  ice house enters. Until then it sells as a whole block.
- **Who gets scarce ice?** Taken as the boat that leaves first, even if it gets only part of its order.
- **Should the tank be left full for orders that haven't come in yet?** Taken as no.
- **Should a harvest wait for a margin after the model says solid?** Taken as no, so ice that's any
  slower than the model can be lifted with a liquid core. The file could give a margin in minutes.
- **How far ahead does the ice house plan?** Taken as a few days. Over a month, the search often shows
  a shortfall that another schedule avoids. It could search longer, or a few days at a time.
- **Can a real plan wait over 180 days for a boat?** Taken as no, to catch a mistyped year.
- **Is a power cut that's wholly outside the plan a mistake?** Taken as no, so that a file can be
  reused. A cut with the wrong date is therefore ignored. It could be refused, or get a warning.

## Rules that must always hold
1. A block with a liquid core never fills an order.
2. The cans on a frame are lifted together.
3. The hoist moves one frame at a time, and an electric hoist never works in a power cut.
4. Blocks harvested always equal blocks sold, stored and written off as melted.
5. No boat is promised ice that won't be in the store when it leaves, and every block that it
   doesn't get is shown as a shortfall.
6. Cold is never free: the heat of every refill goes into the brine, and the compressor takes out no
   more than its capacity, and nothing in a power cut.

## Other rules
- Boats that leave in the same minute load in the order that the file lists them, oldest blocks first.
- One size of block never stands in for another.
- A harvest that ends in a boat's minute of departure is in time, and a block still sells in the last
  minute of its life in the store.
- The store has room for any number of blocks. Opening stock counts as harvested in the books, and
  ice that's still in the tank isn't in them.
- A harvested frame waits empty, out of the brine, until its refill.
- No job starts that a power cut would interrupt, or that would end after the last boat leaves.
- Power cuts may overlap. A cut also stops the agitator, which otherwise always runs.
- If the brine rises above 0 °C, ice in the cans thaws, and has to freeze again before it's harvested.
- The input is refused if it has an unknown field, a number far outside any real plant's range, two
  cans or frames of one name, a boat that leaves before the start, or stock harvested after it.
- A wait of over 180 days for the first boat, or between two boats, is refused as a mistyped date.
- Names that differ only in stray spaces or unprintable characters count as one name when frames or
  cans are checked for repeats. Capitals count.
- The same input always gives the same plan. A longer or larger plan is searched less thoroughly.
