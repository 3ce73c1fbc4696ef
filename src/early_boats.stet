// Protects the early boats, which are those before the first gap of a week between two boats.
//
// A long plan gets few tries, so it may serve them worse than a plan for them alone. If it does,
// that plan's jobs are settled, and only what follows is searched again.
import parallel
import ./foreman { HarvestOrder }
import ./house { House }
import ./plant { Plant }
import ./score { cost, early_milligrams_short }
import ./search { Budget, Plan, best_plan, best_plans, is_complete }

// The yardstick is never planned again, so it doesn't count.
fn leaves_them_short(plan: Plan, allowed_milligrams: i128) -> Bool {
  plan.harvest_order != :keep_full and early_milligrams_short(plan.house) > allowed_milligrams
}

// Does the jobs of a plan for the early boats `alone`, and searches from when they've left.
fn plan_after(plant: Plant, alone: House, harvest_order: HarvestOrder, budget: Budget) -> Plan {
  from plant
  proved require plant.is_in_time_order()

  claim result.house.has_finished(plant)

  var house = House(plant)
  for job in alone.jobs {
    house.wait_until(job.span.start)
    if not house.can_move(job.frame) { panic("later orders don't change what the hoist can do") }
    house.move(job.frame)
  }

  house.wait_until(alone.now + 1)
  best_plan(house, harvest_order, budget)
}

// Each harvest order has to serve the early boats as well as it does when they're `alone`.
fn match_own_plans(
  plant: Plant,
  take plans: List<Plan>,
  alone: [Plan],
  budget: Budget,
) -> List<Plan> {
  from plant, plans
  proved require plant.is_in_time_order() and is_complete(plans, plant)

  claim is_complete(result, plant)

  parallel.map(plans, plan => {
    own = alone[Int(plan.harvest_order)].house
    if not leaves_them_short(plan, own.milligrams_short()) { return plan }
    plan_after(plant, own, plan.harvest_order, budget)
  })
}

// The plan that ranks first is the one that's shown, so it has to serve the early boats as well as
// the `best` plan for them alone.
fn match_best_plan(
  plant: Plant,
  take plans: List<Plan>,
  best: House,
  budget: Budget,
) -> List<Plan> {
  from plant, plans
  proved require plant.is_in_time_order() and is_complete(plans, plant)

  claim is_complete(result, plant)

  // A plan that's redone may lose first place to one that needs redoing too. But it then gives the
  // early boats all that `best` does, so no plan is redone twice.
  for _ in 0..plans.size {
    first = plans.find_min_by(plan => cost(plan.house)) else panic("each order has a plan")
    if not leaves_them_short(plans[first], best.milligrams_short()) { break }
    plans[first] = plan_after(plant, best, plans[first].harvest_order, budget)
  }

  plans
}

// Returns `plans`, with a new one in place of each that lets later orders cost the early boats ice.
pub fn protect(plant: Plant, take plans: List<Plan>, effort: Int) -> List<Plan> {
  from plant, plans
  proved require plant.is_in_time_order() and is_complete(plans, plant)

  claim is_complete(result, plant)

  early_orders = plant.orders[..plant.early_order_count()]
  has_gap = early_orders.size < plant.orders.size
  if not has_gap or not plans.any(plan => leaves_them_short(plan, 0)) { return plans }

  early = Plant { ..copy plant, orders: copy early_orders }
  alone = best_plans(early, effort)
  best = alone.min_by(plan => cost(plan.house)) else panic("each order has a plan")
  budget = Budget(plant, effort / 2)  // This all goes to the later boats.
  match_best_plan(plant, match_own_plans(plant, plans, alone, budget), best.house, budget)
}
