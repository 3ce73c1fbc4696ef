import ./audit
import ./can { Can }
import ./input
import ./plant { Order, RoundMinutes }
import ./samples { BadDaySketch, Sketch, plant_with }

const harbor: [u8] = embed "../examples/harbor.json"
const harbor_bad_day: [u8] = embed "../examples/harbor_bad_day.json"

// The harbor example with 8 more blocks for Onyame Ye, and one more order a month ahead.
const advance_order: [u8] = embed "../test/advance_order.json"

// Enough for a generated plant to go through every stage of the search.
const small_effort = 100_000

type PastTheHour = Int where 0 <= it < 60

test "holds back refills that would make the next boat short" {
  made = plant_with([:ice_mm(55), :empty, :empty, :empty], [(5, 10), (40, 30)])
  plans = compare(made)
  expect plans.map(plan => plan.house.blocks_short()) == [0, 0, 0, 0, 10]
  expect plans[4].harvest_order == :keep_full
}

test "with a small compressor, freezes one frame solid and not three halfway" {
  made = plant_with([:empty, :empty, :empty], [(15, 30)])
  expect compare(made).map(plan => plan.house.blocks_short()) == [20, 20, 20, 20, 30]
}

test "harvests late enough for one frame to serve two boats" {
  made = plant_with([:solid], [(6, 5), (13, 5)])
  best = compare(made)[0].house
  expect best.blocks_short() == 0 and best.jobs.size == 1
}

test "when the hoist has time for one frame, it goes to the most ice by weight" {
  var made = plant_with([:solid, :solid], [(1, 20), (1, 10)])
  made.hoist.harvest_minutes = 60
  made.frames[0].can = 1
  made.frames[0].cans = 20
  made.orders[0].can = 1
  expect compare(made)[0].house.sales.map(sale => sale.short) == [20, 0]
}

test "a shortfall counts however little it weighs" {
  var made = plant_with([:solid], [(1, 10)])
  made.cans[0] = Can { name: "chip", width_mm: 3, length_mm: 3, depth_mm: 3 }
  expect compare(made).all(plan => plan.house.blocks_short() == 0)
}

test "plans with no frames, or no orders" {
  no_frames = plant_with([], [(5, 3)])
  expect compare(no_frames).all(plan => plan.house.blocks_short() == 3)
  no_orders = plant_with([:solid, :empty])
  expect compare(no_orders).all(plan => cost(plan.house) == (0, 0, 0))
}

test "every plan for the harbor example passes the audit" {
  made = input.parse(harbor)
  plans = compare(made)
  expect plans[0].house.blocks_short() == 0
  for plan in plans { audit.check_all(plan.house) }
}

test "every plan's hoist work and books pass the audit, and the best is first" (sketch: Sketch) {
  set_time_limit(120s)
  made = sketch.to_plant()
  plans = compare(made, small_effort)
  for plan in plans {
    audit.check_hoist(plan.house)
    audit.check_books(plan.house)
    expect plans[0].house.kg_short() < plan.house.kg_short() + 0.001
  }
}

test "a second model agrees that each harvest is solid, and on the electricity" (sketch: Sketch) {
  set_time_limit(120s)
  made = sketch.to_auditable_plant()
  for plan in compare(made, small_effort) { audit.check_freezing(plan.house) }
}

test "every order in the harbor example is filled on a bad day, and passes the audit" {
  set_time_limit(120s)
  plans = compare(input.parse(harbor_bad_day))
  expect plans.map(plan => plan.house.blocks_short() == 0) == [true, true, true, true, false]
  for plan in plans { audit.check_all(plan.house) }
}

test "every plan for a bad day passes the audit on both days" (sketch: Sketch, bad: BadDaySketch) {
  set_time_limit(120s)
  var made = sketch.to_auditable_plant()
  bad.add_to(edit made)
  for plan in compare(made, small_effort) { audit.check_all(plan.house) }
}

test "every order in the harbor example is filled at round times, and passes the audit" {
  set_time_limit(120s)
  var made = input.parse(harbor)
  made.round_minutes = each(5, 10, 15, 30)
  plans = compare(made)
  expect plans.map(plan => plan.house.blocks_short() == 0) == [true, true, true, true, false]
  for plan in plans { audit.check_all(plan.house) }
}

test "every plan with round times passes the audit, whenever it starts" (
  sketch: Sketch,
  bad: BadDaySketch?,
  step: RoundMinutes,
  minutes_early: PastTheHour,
) {
  set_time_limit(120s)
  var made = sketch.to_auditable_plant()
  made.round_minutes = step
  made.start -= minutes_early
  for edit stock in made.stock { stock.harvested -= minutes_early }
  if bad is some(day) { day.add_to(edit made) }
  for plan in compare(made, small_effort) { audit.check_all(plan.house) }
}

test "an order a month ahead takes no ice from the harbor example's boats" {
  set_time_limit(120s)
  best = compare(input.parse(advance_order))[0].house
  expect best.blocks_short() == 0
  audit.check_all(best)
}

// What the boats for the first `orders` orders go without.
fn milligrams_short_of(house: House, orders: Size) -> Int {
  house.sales[..orders].sum(sale => sale.short * house.plant.cans[sale.can].milligrams())
}

// `alone` has the plans that were made without the later orders.
fn check_early_boats(plans: [Plan], alone: [Plan]) {
  early = alone[0].house.sales.size
  for at, plan in plans {
    if plan.harvest_order == :keep_full { continue }
    short = milligrams_short_of(plan.house, early)
    expect alone.any(
      other => other.harvest_order == plan.harvest_order and short <= other.house.milligrams_short()
    )
    if at == 0 { expect short <= alone[0].house.milligrams_short() }
  }
}

test "orders that come a week or more after a boat cost the earlier boats no ice" (
  sketch: Sketch,
  later: Sketch,
  bad: BadDaySketch?,
  step: RoundMinutes?,
) {
  set_time_limit(120s)
  var early = sketch.to_auditable_plant()
  early.round_minutes = step
  if bad is some(day) { day.add_to(edit early) }
  if early.orders.is_empty() { return }

  var whole = copy early
  orders = later.to_plant().orders
  for order in orders {
    departs = early.end() + 7 * 24 * 60 + order.departs - orders[0].departs
    whole.orders.push(Order { ..order, departs })
  }

  plans = compare(whole, small_effort)
  check_early_boats(plans, compare(early, small_effort))
  audit.check_all(plans[0].house)
}

test "the early boats end at the first gap of seven days between two boats" {
  (hours, early) = each(([1, 1, 169, 400], 2), ([1, 168, 169, 400], 3), ([200, 201, 202, 203], 4))
  var made = plant_with([], hours.map(hour => (hour, 1)))
  expect made.early_order_count() == early
  if early == 2 {
    made.orders[2].departs -= 1
    expect made.early_order_count() == 3
  }
}

// Rotation leaves the second boat short with or without the later ones, but serves those best.
test "a plan isn't ranked first at the early boats' cost" {
  var whole = plant_with([:solid, :solid, :solid], [(1, 20), (2, 5), (172, 15), (174, 30)])
  whole.frames[0].cans = 5
  whole.frames[1].cans = 20
  whole.hoist.harvest_minutes = 60
  whole.store.keeps_hours = 2
  early = Plant { ..copy whole, orders: copy whole.orders[..2] }
  check_early_boats(compare(whole, small_effort), compare(early, small_effort))
}
