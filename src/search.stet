// Takes each harvest order through the stages of the search.
import parallel
import ./foreman { Foreman, HarvestOrder, plain_tactics }
import ./house { House }
import ./plant { Plant }
import ./rework
import ./trial
import ./tuning
import ./waste { loses_ice, rerun_without, unsold_harvests }

// A short plan gains little from more random changes than this.
const max_repairs = 2000

pub type Plan { pub readonly harvest_order: HarvestOrder, pub readonly house: House }
  // Only a finished plan can be printed, so no boat's shortfall is left out.
  claim @house.sales.size == @house.plant.orders.size

// There's a finished plan of this plant for each harvest order.
pub spec fn is_complete(plans: [Plan], plant: Plant) -> Bool {
  plans.size == HarvestOrder.all.size and every plan in plans { plan.house.has_finished(plant) }
}

// How many changes each stage may try. Every try runs the plan once more.
pub data Budget { tactics: Int, repairs: Int, trims: Int }

// `effort` is how much each stage may simulate, in minutes of one frame. So a longer plan gets
// fewer tries, and the same input always gets the same plan.
pub fn Budget.new(plant: Plant, effort: Int) -> Budget {
  runs = effort / ((plant.end() - plant.start + 1) * (plant.frames.size + 1))
  Budget { tactics: runs, repairs: min(runs, max_repairs), trims: runs }
}

// Plans what happens after `opening`.
pub fn best_plan(take opening: House, harvest_order: HarvestOrder, budget: Budget) -> Plan {
  claim result.house.has_finished(opening.plant)

  // Some boat loads a block from every harvest, unless the boats would get less ice without it.
  claim if harvest_order != :keep_full {
    every job in unsold_harvests(result.house) {
      loses_ice(rerun_without(opening.plant, result.house, job), result.house)
    }
  }

  // This one is the yardstick, which shows what happens with no planning.
  if harvest_order == :keep_full {
    foreman = Foreman(opening, plain_tactics(opening.plant, harvest_order))
    return Plan { harvest_order, house: trial.run(foreman, opening) }
  }

  tuned = tuning.tune(opening, harvest_order, budget.tactics)
  repaired = rework.repair(opening, tuned, budget.repairs)
  trimmed = rework.trim(opening, repaired, budget.trims)
  Plan { harvest_order, house: waste.remove_all(opening.plant, trimmed) }
}

// One for each harvest order, as `HarvestOrder.all` lists them.
pub fn best_plans(plant: Plant, effort: Int) -> List<Plan> {
  proved require plant.is_in_time_order()

  claim is_complete(result, plant)

  budget = Budget(plant, effort)
  parallel.map(HarvestOrder.all, harvest_order => best_plan(House(plant), harvest_order, budget))
}
