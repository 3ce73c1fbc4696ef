import ./audit
import ./plant { BadDay }
import ./samples { Sketch, plant_with }

fn budget_of(tries: Int) -> Budget { Budget { tactics: tries, repairs: tries, trims: tries } }

test "a bad day that's no worse changes no schedule" (sketch: Sketch, harvest_order: HarvestOrder) {
  set_time_limit(120s)
  made = sketch.to_plant()
  same = Plant { ..made, bad_day: BadDay { day: made.expected_day() } }
  turns = [made, same].map(
    plant => best_plan(House(plant), harvest_order, budget_of(10)).house.jobs
      .map(job => (job.frame, job.span))
  )
  expect turns[0] == turns[1]
}

test "a search from partway through keeps what's done, and fills the later orders" {
  made = plant_with([:solid, :empty], [(1, 15), (40, 20)])
  var opening = House(made)
  if opening.can_harvest(0) { opening.harvest(0) }
  opening.wait_until(2 * 60)
  house = best_plan(opening, each(HarvestOrder.next_boat, :rotation), budget_of(100)).house
  expect house.jobs[0] == opening.jobs[0] and house.jobs[1].span.start >= opening.now
  expect house.sales.map(sale => sale.short) == [5, 0]
  audit.check_all(house)
}
