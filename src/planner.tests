import ./audit
import ./can { Can }
import ./input
import ./plant { RoundMinutes }
import ./samples { BadDaySketch, Sketch, plant_with, small_effort }

const harbor: [u8] = embed "../examples/harbor.json"
const harbor_bad_day: [u8] = embed "../examples/harbor_bad_day.json"

type PastTheHour = Int where 0 <= it < 60

test "holds back refills that would make the next boat short" {
  made = plant_with([:ice_mm(55), :empty, :empty, :empty], [(5, 10), (40, 30)])
  plans = compare(made)
  expect plans.map(plan => plan.house.blocks_short()) == [0, 0, 0, 0, 10]
  expect plans[4].harvest_order == :keep_full
}

test "with a small compressor, freezes one frame solid and not three halfway" {
  made = plant_with([:empty, :empty, :empty], [(15, 30)])
  expect compare(made).map(plan => plan.house.blocks_short()) == [20, 20, 20, 20, 30]
}

test "harvests late enough for one frame to serve two boats" {
  made = plant_with([:solid], [(6, 5), (13, 5)])
  best = compare(made)[0].house
  expect best.blocks_short() == 0 and best.jobs.size == 1
}

test "when the hoist has time for one frame, it goes to the most ice by weight" {
  var made = plant_with([:solid, :solid], [(1, 20), (1, 10)])
  made.hoist.harvest_minutes = 60
  made.frames[0].can = 1
  made.frames[0].cans = 20
  made.orders[0].can = 1
  expect compare(made)[0].house.sales.map(sale => sale.short) == [20, 0]
}

test "a shortfall counts however little it weighs" {
  var made = plant_with([:solid], [(1, 10)])
  made.cans[0] = Can { name: "chip", width_mm: 3, length_mm: 3, depth_mm: 3 }
  expect compare(made).all(plan => plan.house.blocks_short() == 0)
}

test "plans with no frames, or no orders" {
  no_frames = plant_with([], [(5, 3)])
  expect compare(no_frames).all(plan => plan.house.blocks_short() == 3)
  no_orders = plant_with([:solid, :empty])
  expect compare(no_orders).all(plan => cost(plan.house) == (0, 0, 0))
}

test "every plan for the harbor example passes the audit" {
  made = input.parse(harbor)
  plans = compare(made)
  expect plans[0].house.blocks_short() == 0
  for plan in plans { audit.check_all(plan.house) }
}

test "every plan's hoist work and books pass the audit, and the best is first" (sketch: Sketch) {
  set_time_limit(120s)
  made = sketch.to_plant()
  plans = compare(made, small_effort)
  for plan in plans {
    audit.check_hoist(plan.house)
    audit.check_books(plan.house)
    expect plans[0].house.kg_short() < plan.house.kg_short() + 0.001
  }
}

test "a second model agrees that each harvest is solid, and on the electricity" (sketch: Sketch) {
  set_time_limit(120s)
  made = sketch.to_auditable_plant()
  for plan in compare(made, small_effort) { audit.check_freezing(plan.house) }
}

test "every order in the harbor example is filled on a bad day, and passes the audit" {
  set_time_limit(120s)
  plans = compare(input.parse(harbor_bad_day))
  expect plans.map(plan => plan.house.blocks_short() == 0) == [true, true, true, true, false]
  for plan in plans { audit.check_all(plan.house) }
}

test "every plan for a bad day passes the audit on both days" (sketch: Sketch, bad: BadDaySketch) {
  set_time_limit(120s)
  var made = sketch.to_auditable_plant()
  bad.add_to(edit made)
  for plan in compare(made, small_effort) { audit.check_all(plan.house) }
}

test "every order in the harbor example is filled at round times, and passes the audit" {
  set_time_limit(120s)
  var made = input.parse(harbor)
  made.round_minutes = each(5, 10, 15, 30)
  plans = compare(made)
  expect plans.map(plan => plan.house.blocks_short() == 0) == [true, true, true, true, false]
  for plan in plans { audit.check_all(plan.house) }
}

test "every plan with round times passes the audit, whenever it starts" (
  sketch: Sketch,
  bad: BadDaySketch?,
  step: RoundMinutes,
  minutes_early: PastTheHour,
) {
  set_time_limit(120s)
  var made = sketch.to_auditable_plant()
  made.round_minutes = step
  made.start -= minutes_early
  for edit stock in made.stock { stock.harvested -= minutes_early }
  if bad is some(day) { day.add_to(edit made) }
  for plan in compare(made, small_effort) { audit.check_all(plan.house) }
}
