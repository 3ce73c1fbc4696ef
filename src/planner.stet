// Makes a plan under each harvest order, and ranks them.
import ./early_boats
import ./foreman { HarvestOrder }
import ./plant { Plant }
import ./score { cost, milligrams_missed }
import ./search { Plan, best_plans }

// How much each stage of a search may simulate, in minutes of one frame.
const default_effort = 50_000_000

fn rank(edit plans: List<Plan>) {
  claim is_permutation(plans, old plans)
  claim every plan in plans {
    milligrams_missed(plans[0].house) <= milligrams_missed(plan.house)
  }

  plans.sort_by(plan => cost(plan.house))
  prove every plan in plans { cost(plans[0].house) <= cost(plan.house) }
}

// Returns a plan for each harvest order, best first.
pub fn compare(plant: Plant, effort: Int = default_effort) -> List<Plan> {
  proved require plant.is_in_time_order()

  claim every plan in result { plan.house.has_finished(plant) }
  claim result.size == HarvestOrder.all.size

  // No plan that was found serves the boats better than the first.
  claim every plan in result {
    milligrams_missed(result[0].house) <= milligrams_missed(plan.house)
  }

  var plans = early_boats.protect(plant, best_plans(plant, effort), effort)
  rank(edit plans)
  plans
}
