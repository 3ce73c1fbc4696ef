// Searches for the best timing under each harvest order, and ranks the results.
import parallel
import random
import ./foreman { Foreman, HarvestOrder, plain_tactics }
import ./house { House }
import ./plant { Plant }
import ./score { cost, early_milligrams_short, milligrams_missed }
import ./timetable { Timetable, without_cycle }
import ./trial
import ./tuning
import ./waste { loses_ice, rerun_without, unsold_harvests }

// How much each stage of a search may simulate, in minutes of one frame. A longer plan gets
// fewer trials, and the same input always gets the same plan.
const default_effort = 50_000_000

// A short plan gains little from more random changes than this.
const max_repairs = 2000

pub type Plan { pub readonly harvest_order: HarvestOrder, pub readonly house: House }
  // Only a finished plan can be printed, so no boat's shortfall is left out.
  claim @house.sales.size == @house.plant.orders.size

// Tactics apply to the whole plan, so they miss what only one boat needs. This changes single jobs
// at random, and goes on from any change that does no harm, since it often takes several to help.
fn repair(take opening: House, take best: House, trials: Int) -> House {
  proved require best.has_finished(opening.plant)

  claim result.has_finished(opening.plant)

  var rng = random.new(1), current = best
  for _ in 0..min(trials, max_repairs) {
    if best.blocks_short() == opening.blocks_short() { break }
    var timetable = Timetable(current.jobs[opening.jobs.size..])
    timetable.change_at_random(opening, current, edit rng)
    candidate =
      trial.run_within(timetable.replay(), copy opening, best.milligrams_short()) else continue
    if candidate.milligrams_short() < best.milligrams_short() { best = candidate }
    current = candidate
  }

  best
}

// Leaves out the jobs that the plan is better without, such as a refill whose ice is never sold.
fn trim(take opening: House, take best: House, trials: Int) -> House {
  proved require best.has_finished(opening.plant)

  claim result.has_finished(opening.plant)

  for job in reverse max(best.jobs.size - trials, opening.jobs.size)..best.jobs.size {
    if job >= best.jobs.size { continue }  // An earlier drop may have taken others with it.
    replay = without_cycle(opening, best, job).replay()
    candidate = trial.run_within(replay, copy opening, best.milligrams_short()) else continue
    if cost(candidate) < cost(best) { best = candidate }
  }

  best
}

// Plans what happens after `opening`.
fn best_plan(take opening: House, harvest_order: HarvestOrder, trials: Int) -> Plan {
  claim result.house.has_finished(opening.plant)

  // Some boat loads a block from every harvest, unless the boats would get less ice without it.
  claim if harvest_order != :keep_full {
    every job in unsold_harvests(result.house) {
      loses_ice(rerun_without(opening.plant, result.house, job), result.house)
    }
  }

  // This one is the yardstick, which shows what happens with no planning.
  if harvest_order == :keep_full {
    foreman = Foreman(opening, plain_tactics(opening.plant, harvest_order))
    return Plan { harvest_order, house: trial.run(foreman, opening) }
  }

  tuned = tuning.tune(opening, harvest_order, trials)
  trimmed = trim(opening, repair(opening, tuned, trials), trials)
  Plan { harvest_order, house: waste.remove_all(opening.plant, trimmed) }
}

fn trials_for(plant: Plant, effort: Int) -> Int {
  effort / ((plant.end() - plant.start + 1) * (plant.frames.size + 1))
}

// One for each harvest order, as `HarvestOrder.all` lists them.
fn best_plans(plant: Plant, effort: Int) -> List<Plan> {
  proved require plant.is_in_time_order()

  claim every plan in result { plan.house.has_finished(plant) }
  claim result.size == HarvestOrder.all.size

  parallel.map(
    HarvestOrder.all,
    harvest_order => best_plan(House(plant), harvest_order, trials_for(plant, effort)),
  )
}

// The house just after the early boats have left, with the jobs of a plan for them `alone`.
fn after_early_boats(plant: Plant, alone: House) -> House {
  from plant
  proved require plant.is_in_time_order()

  claim identical(result.plant, plant)

  var house = House(plant)
  for job in alone.jobs {
    house.wait_until(job.span.start)
    if not house.can_move(job.frame) { panic("later orders don't change what the hoist can do") }
    house.move(job.frame)
  }

  house.wait_until(alone.now + 1)
  house
}

// The yardstick is never planned again, so it doesn't count.
fn Plan.leaves_early_boats_short(self, allowed_milligrams: i128) -> Bool {
  @harvest_order != :keep_full and early_milligrams_short(@house) > allowed_milligrams
}

// A long plan gets few trials, so it may serve the early boats worse than a plan for them alone. If
// it does, that plan's jobs are settled, and only the rest is searched again.
fn protect_early_boats(plant: Plant, edit plans: List<Plan>, effort: Int) {
  from plant
  proved require plant.is_in_time_order()
  proved require plans.size == HarvestOrder.all.size
  proved require every plan in plans { plan.house.has_finished(plant) }

  claim every plan in plans { plan.house.has_finished(plant) }
  claim plans.size == HarvestOrder.all.size

  if not plans.any(plan => plan.leaves_early_boats_short(0)) { return }
  early = Plant { ..copy plant, orders: copy plant.orders[..plant.early_order_count()] }
  alone = best_plans(early, effort)
  trials = trials_for(plant, effort) / 2  // These all go to the later boats.
  plans = parallel.map(HarvestOrder.all, harvest_order => {
    (plan, own) = (plans[Int(harvest_order)], alone[Int(harvest_order)].house)
    if not plan.leaves_early_boats_short(own.milligrams_short()) { return plan }
    best_plan(after_early_boats(plant, own), harvest_order, trials)
  })

  // The plan that's ranked first is the one that's shown, so it has to match the best of them.
  best = alone.min_by(plan => cost(plan.house)) else panic("each order has a plan")
  while plans.find_min_by(plan => cost(plan.house)) is some(first)
      and plans[first].leaves_early_boats_short(best.house.milligrams_short()) {
    plans[first] =
      best_plan(after_early_boats(plant, best.house), plans[first].harvest_order, trials)
  }
}

fn rank(edit plans: List<Plan>) {
  claim is_permutation(plans, old plans)
  claim every plan in plans {
    milligrams_missed(plans[0].house) <= milligrams_missed(plan.house)
  }

  plans.sort_by(plan => cost(plan.house))
  prove every plan in plans { cost(plans[0].house) <= cost(plan.house) }
}

// Returns a plan for each harvest order, best first.
pub fn compare(plant: Plant, effort: Int = default_effort) -> List<Plan> {
  proved require plant.is_in_time_order()

  claim every plan in result { plan.house.has_finished(plant) }
  claim result.size == HarvestOrder.all.size

  // No plan that was found serves the boats better than the first.
  claim every plan in result {
    milligrams_missed(result[0].house) <= milligrams_missed(plan.house)
  }

  var plans = best_plans(plant, effort)
  if plant.early_order_count() < plant.orders.size {
    protect_early_boats(plant, edit plans, effort)
  }

  rank(edit plans)
  plans
}
