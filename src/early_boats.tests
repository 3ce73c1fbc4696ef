import ./audit
import ./input
import ./planner { compare }
import ./plant { Order, RoundMinutes }
import ./samples { BadDaySketch, Sketch, plant_with, small_effort }

// The harbor example with 8 more blocks for Onyame Ye, and one more order a month ahead.
const advance_order: [u8] = embed "../test/advance_order.json"

test "an order a month ahead takes no ice from the harbor example's boats" {
  set_time_limit(120s)
  best = compare(input.parse(advance_order))[0].house
  expect best.blocks_short() == 0
  audit.check_all(best)
}

// What the boats for the first `orders` orders go without.
fn milligrams_short_of(house: House, orders: Size) -> Int {
  house.sales[..orders].sum(sale => sale.short * house.plant.cans[sale.can].milligrams())
}

// `alone` has the plans that were made without the later orders.
fn check_early_boats(plans: [Plan], alone: [Plan]) {
  early = alone[0].house.sales.size
  for at, plan in plans {
    if plan.harvest_order == :keep_full { continue }
    short = milligrams_short_of(plan.house, early)
    expect alone.any(
      other => other.harvest_order == plan.harvest_order and short <= other.house.milligrams_short()
    )
    if at == 0 { expect short <= alone[0].house.milligrams_short() }
  }
}

test "orders that come a week or more after a boat cost the earlier boats no ice" (
  sketch: Sketch,
  later: Sketch,
  bad: BadDaySketch?,
  step: RoundMinutes?,
) {
  set_time_limit(120s)
  var early = sketch.to_auditable_plant()
  early.round_minutes = step
  if bad is some(day) { day.add_to(edit early) }
  if early.orders.is_empty() { return }

  var whole = copy early
  orders = later.to_plant().orders
  for order in orders {
    departs = early.end() + 7 * 24 * 60 + order.departs - orders[0].departs
    whole.orders.push(Order { ..order, departs })
  }

  plans = compare(whole, small_effort)
  check_early_boats(plans, compare(early, small_effort))
  audit.check_all(plans[0].house)
}

test "the early boats end at the first gap of seven days between two boats" {
  (hours, early) = each(([1, 1, 169, 400], 2), ([1, 168, 169, 400], 3), ([200, 201, 202, 203], 4))
  var made = plant_with([], hours.map(hour => (hour, 1)))
  expect made.early_order_count() == early
  if early == 2 {
    made.orders[2].departs -= 1
    expect made.early_order_count() == 3
  }
}

// Rotation leaves the second boat short with or without the later ones, but serves those best.
test "a plan isn't ranked first at the early boats' cost" {
  var whole = plant_with([:solid, :solid, :solid], [(1, 20), (2, 5), (172, 15), (174, 30)])
  whole.frames[0].cans = 5
  whole.frames[1].cans = 20
  whole.hoist.harvest_minutes = 60
  whole.store.keeps_hours = 2
  early = Plant { ..copy whole, orders: copy whole.orders[..2] }
  check_early_boats(compare(whole, small_effort), compare(early, small_effort))
}
