# Notes

## Open questions
- May a plan with a week's gap take over twice its old time, if rule 12 needs that? It does for a large
  plant that's far short of its early orders, where planning those alone takes about twice as long.
- Should `keep-full` be shown if it ranks first but gives the boats before a week's gap less ice than
  they'd get without the later orders? It is, since rule 12 covers only the planned harvest orders,
  and the ranking was to stay as it is.
- Which gives way if leaving out an unsold harvest would move ice from the boats before such a gap to
  later ones? Rule 11 does: the harvest stays, as the earlier boats would get less ice without it.

## Rules that must always hold
1. A block with a liquid core never fills an order. With a bad day, no printed harvest has a liquid
   core, or less than its spare time, on either day.
2. The cans on a frame are lifted together.
3. The hoist moves one frame at a time, and an electric hoist never works in a power cut on either
   day.
4. Blocks harvested always equal blocks sold, stored and written off as melted.
5. No boat is promised ice that won't be in the store when it leaves, and every block that it
   doesn't get is shown as a shortfall.
6. Cold is never free: the heat of every refill goes into the brine, and the compressor takes out no
   more than its capacity, and nothing in a power cut.
7. Without a `bad_day`, every answer is as it was before there were bad days, and no slower. Only
   the rules from 10 on may change one.
8. With `--round N`, every job on the sheet starts at a round time: its minutes past the hour are a
   multiple of N, whenever the plan starts.
9. Without `--round`, every answer is as it was before there was that option, and no slower. Only
   the rules from 10 on may change one.
10. The sheet names every power cut that's outside the plan, and no other.
11. Under the four planned harvest orders, some boat loads a block from every harvest, unless the
    boats would get less ice by weight without it. Saving electricity is no reason to keep one.
12. Orders beyond the first gap of seven days or more between two boats never cost the earlier boats
    ice, by their total weight, under each of the four planned harvest orders.

## Other rules
- The hoist stops in a power cut, unless the file says that it's hand-worked.
- A stored block sells as a whole one for a fixed number of hours after its harvest, and then has melted.
- Ice in the store goes to the boat that leaves first, even if it gets only part of its order. That's
  so only of ice in the store: a solid frame may be kept in the tank for a later boat.
- The tank isn't left full for orders that haven't come in yet.
- Boats that leave in the same minute load in the order that the file lists them, oldest blocks first.
- One size of block never stands in for another.
- A harvest that ends in a boat's minute of departure is in time, and a block still sells in the last
  minute of its life in the store.
- The store has room for any number of blocks. Opening stock counts as harvested in the books, and
  ice that's still in the tank isn't in them.
- To see whether the boats need an unsold harvest, it's left out along with its frame's next refill,
  and any other job that then can't start on time waits until it can.
- A harvested frame waits empty, out of the brine, until its refill.
- No job starts that a power cut would interrupt, or that would end after the last boat leaves.
- Power cuts may overlap. A cut also stops the agitator, which otherwise always runs.
- If the brine rises above 0 °C, ice in the cans thaws, and has to freeze again before it's harvested.
- The input is refused if it has an unknown field, a number far outside any real plant's range, two
  cans or frames of one name, a boat that leaves before the start, or stock harvested after it.
- A wait of over 180 days for the first boat, or between two boats, is refused as a mistyped date.
- Names that differ only in stray spaces or unprintable characters count as one name when frames or
  cans are checked for repeats. Capitals count.
- The same input always gives the same plan. A longer or larger plan is searched less thoroughly,
  since the ice house plans a few days ahead.
- The wait for the first boat isn't a gap under rule 12, and the boats between two gaps aren't protected
  from later ones.
- A planned order that ranks first gives the boats before the gap as much ice as the best of the five
  plans for them alone. To do so, it may follow another harvest order until they've left.

With a `bad_day`:
- The same jobs are done in the same minutes on both days. Each day lasts the whole plan, and they
  differ only in the power cuts, the heat that the compressor removes and the water's temperature.
- Every cut is stretched on the bad day, except one that has ended by the start. So a cut that begins
  after the last boat leaves does count, if its early start is before that boat
  leaves, even if it's before the start too.
- A harvest starts only when its frame has been solid, without a break, for `spare_minutes` on each
  day. The count is 0 in the first solid minute, and thawing restarts it. A frame that has been solid
  ever since the start needn't wait on that day.
- A boat goes short rather than get ice that breaks these rules, under all five harvest orders.
  `keep-full` harvests as soon as they allow.
- The ranking, the exit code and all but the last two sections are those of the expected day.
- The input is refused if the bad day's `cooling_kw` is above the compressor's, its `water_c` is below
  the tank's, or its minutes aren't whole numbers from 0 to 1440. As elsewhere, `null` is refused.

With `--round`:
- N is 5, 10, 15 or 30. Any other value is refused with exit code 2, even one that divides the hour.
- Only the starts of jobs are round. A job takes as long as before, and the hoist then stands idle
  until a round time. No time in the file is moved.
- The plan is made with round times, and isn't rounded afterward, so every figure is for the schedule
  as it's printed. A boat goes short rather than get ice from a job at any other time.
- All five harvest orders keep to round times. `keep-full` does each job at the first one that it can.
