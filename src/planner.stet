// Searches for the best timing under each harvest order, and ranks the results.
import parallel
import ./foreman { HarvestOrder }
import ./house { House }
import ./plant { Plant }
import ./score { cost, early_milligrams_short, milligrams_missed }
import ./search { Budget, Plan, best_plan, best_plans }

// How much each stage of a search may simulate, in minutes of one frame.
const default_effort = 50_000_000

// The house just after the early boats have left, with the jobs of a plan for them `alone`.
fn after_early_boats(plant: Plant, alone: House) -> House {
  from plant
  proved require plant.is_in_time_order()

  claim identical(result.plant, plant)

  var house = House(plant)
  for job in alone.jobs {
    house.wait_until(job.span.start)
    if not house.can_move(job.frame) { panic("later orders don't change what the hoist can do") }
    house.move(job.frame)
  }

  house.wait_until(alone.now + 1)
  house
}

// The yardstick is never planned again, so it doesn't count.
fn leaves_early_boats_short(plan: Plan, allowed_milligrams: i128) -> Bool {
  plan.harvest_order != :keep_full and early_milligrams_short(plan.house) > allowed_milligrams
}

// A long plan gets few trials, so it may serve the early boats worse than a plan for them alone. If
// it does, that plan's jobs are settled, and only the rest is searched again.
fn protect_early_boats(plant: Plant, edit plans: List<Plan>, effort: Int) {
  from plant
  proved require plant.is_in_time_order()
  proved require plans.size == HarvestOrder.all.size
  proved require every plan in plans { plan.house.has_finished(plant) }

  claim every plan in plans { plan.house.has_finished(plant) }
  claim plans.size == HarvestOrder.all.size

  if not plans.any(plan => leaves_early_boats_short(plan, 0)) { return }
  early = Plant { ..copy plant, orders: copy plant.orders[..plant.early_order_count()] }
  alone = best_plans(early, effort)
  budget = Budget(plant, effort / 2)  // This all goes to the later boats.
  plans = parallel.map(HarvestOrder.all, harvest_order => {
    (plan, own) = (plans[Int(harvest_order)], alone[Int(harvest_order)].house)
    if not leaves_early_boats_short(plan, own.milligrams_short()) { return plan }
    best_plan(after_early_boats(plant, own), harvest_order, budget)
  })

  // The plan that's ranked first is the one that's shown, so it has to match the best of them.
  best = alone.min_by(plan => cost(plan.house)) else panic("each order has a plan")
  while plans.find_min_by(plan => cost(plan.house)) is some(first)
      and leaves_early_boats_short(plans[first], best.house.milligrams_short()) {
    plans[first] =
      best_plan(after_early_boats(plant, best.house), plans[first].harvest_order, budget)
  }
}

fn rank(edit plans: List<Plan>) {
  claim is_permutation(plans, old plans)
  claim every plan in plans {
    milligrams_missed(plans[0].house) <= milligrams_missed(plan.house)
  }

  plans.sort_by(plan => cost(plan.house))
  prove every plan in plans { cost(plans[0].house) <= cost(plan.house) }
}

// Returns a plan for each harvest order, best first.
pub fn compare(plant: Plant, effort: Int = default_effort) -> List<Plan> {
  proved require plant.is_in_time_order()

  claim every plan in result { plan.house.has_finished(plant) }
  claim result.size == HarvestOrder.all.size

  // No plan that was found serves the boats better than the first.
  claim every plan in result {
    milligrams_missed(result[0].house) <= milligrams_missed(plan.house)
  }

  var plans = best_plans(plant, effort)
  if plant.early_order_count() < plant.orders.size {
    protect_early_boats(plant, edit plans, effort)
  }

  rank(edit plans)
  plans
}
