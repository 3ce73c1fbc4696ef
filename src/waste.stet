// Leaves out the harvests that no boat loads from, unless the boats need them.
import ./house { House, fresh_lot }
import ./plant { Plant, Stock }
import ./score { cost, early_milligrams_short }
import ./timetable
import ./trial

// Returns how many blocks the boats loaded from `stock`, and takes them off `untraced`, which has
// a count for each sale. Boats load the oldest blocks first, so older lots have to be traced first.
fn trace_lot(house: House, stock: Stock, edit untraced: List<Size>) -> Int {
  var lot = fresh_lot(house.plant, stock.blocks, stock.harvested)
  for id, sale in house.sales {
    if sale.can == stock.can and stock.harvested <= sale.loaded_at {
      untraced[id] -= lot.sell(untraced[id], sale.loaded_at)
    }
  }

  stock.blocks - lot.blocks
}

// The positions in `house.jobs` of the harvests from which no boat loaded a block.
pub fn unsold_harvests(house: House) -> List<Size> {
  var untraced = house.sales.map(sale => sale.blocks), unsold = List<Size>()
  for stock in house.plant.stock { _ = trace_lot(house, stock, edit untraced) }

  for at, job in house.jobs {
    :harvest(harvest) = job.task else continue
    lot = Stock { can: harvest.can, blocks: harvest.blocks, harvested: job.span.end }
    if trace_lot(house, lot, edit untraced) == 0 { unsold.push(at) }
  }

  unsold
}

// The same plan, but for one job and that frame's next. Other jobs wait if they have to. This goes
// back to the plan's start, since even a harvest that was settled for the early boats may be
// unsold. `loses_ice` is what protects those boats here.
pub fn rerun_without(plant: Plant, house: House, job: Size) -> House {
  from plant
  proved require plant.is_in_time_order()

  claim result.has_finished(plant)

  start = House(plant)
  trial.run(timetable.without_cycle(start, house, job).replay(), start)
}

// The boats get less ice in `changed`, or the early boats do.
pub fn loses_ice(changed: House, house: House) -> Bool {
  changed.milligrams_short() > house.milligrams_short()
    or early_milligrams_short(changed) > early_milligrams_short(house)
}

// Leaves out a harvest that no boat loads from, if there's one that the boats can do without. Its
// refill goes too, unless the plan is better with that frame left solid in the tank.
fn remove_one(plant: Plant, house: House) -> House? {
  from plant
  proved require plant.is_in_time_order()

  claim if result is some(leaner) { leaner.has_finished(plant) }
  claim if result is none {
    every job in unsold_harvests(house) { loses_ice(rerun_without(plant, house, job), house) }
  }

  for job in reverse unsold_harvests(house) {
    var leaner = rerun_without(plant, house, job)
    frame = house.jobs[job].frame
    if house.jobs[..job].find_last_where(earlier => earlier.frame == frame) is some(refill) {
      unfilled = rerun_without(plant, house, refill)
      if not loses_ice(unfilled, house) and cost(unfilled) <= cost(leaner) { leaner = unfilled }
    }

    if not loses_ice(leaner, house) { return leaner }
  }

  none
}

// This may cost electricity. It has no budget, but ends because each removal leaves fewer jobs.
pub fn remove_all(plant: Plant, take house: House) -> House {
  proved require house.has_finished(plant)

  claim result.has_finished(plant)
  claim every job in unsold_harvests(result) {
    loses_ice(rerun_without(plant, result, job), result)
  }

  while remove_one(plant, house) is some(leaner) { house = leaner }
  house
}
