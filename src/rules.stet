// What each of the rules on a House means. Only proofs use these, and none of it runs.
import ./clock { Minute }
import ./house { Job, Sale }
import ./plant { FrameId, Plant, Stock }
import ./shelf { Shelf, unmelted }
import ./tank { Tank, is_solid_run }

// No liquid core

// No harvested block has a liquid core, on the expected day or on the bad one.
pub spec fn harvests_are_solid(plant: Plant, jobs: [Job]) -> Bool {
  every job in jobs {
    if job.task is :harvest(harvest) {
      harvest.heat <= 0.0
        and (plant.bad_day is none or (harvest.bad_day?.heat is some(heat) and heat <= 0.0))
    }
  }
}

// Every harvest records its spare minutes on both days, and they're exact, and enough.
pub spec fn harvests_have_time_to_spare(plant: Plant, jobs: [Job], tank: Tank, bad: Tank) -> Bool {
  every job in jobs {
    if job.task is :harvest(harvest) and plant.bad_day is some(bad_day) {
      until = job.span.start - plant.start
      harvest.bad_day?.spare is some(spare)
        and is_solid_run(tank.heat_history, job.frame, until, spare.expected_day)
        and is_solid_run(bad.heat_history, job.frame, until, spare.bad_day)
        and min(spare.expected_day, spare.bad_day) >= min(bad_day.spare_minutes, until)
    }
  }
}

spec fn is_refilled(jobs: [Job], frame: FrameId, after: Int, before: Int) -> Bool {
  any at in 0..jobs.size {
    after < at < before and jobs[at].frame == frame and jobs[at].task is :refill
  }
}

pub spec fn frames_stay_empty_until_refilled(jobs: [Job], tank: Tank) -> Bool {
  every at, job in jobs {
    if job.task is :harvest(_) and tank.heats.get(job.frame) is some(some(_)) {
      is_refilled(jobs, job.frame, at, jobs.size)
    }
  }
}

pub spec fn frames_are_refilled_between_harvests(jobs: [Job]) -> Bool {
  every later, job in jobs {
    every earlier in 0..later {
      if job.task is :harvest(_)
          and jobs[earlier].task is :harvest(_)
          and jobs[earlier].frame == job.frame {
        is_refilled(jobs, job.frame, earlier, later)
      }
    }
  }
}

// Whole frames

pub spec fn harvests_take_every_can(plant: Plant, jobs: [Job]) -> Bool {
  every job in jobs {
    if job.task is :harvest(harvest) {
      job.frame < plant.frames.size
        and harvest.can == plant.frames[job.frame].can
        and harvest.blocks == plant.frames[job.frame].cans
    }
  }
}

// One hoist

pub spec fn jobs_never_overlap(jobs: [Job]) -> Bool {
  every later in 0..jobs.size {
    every earlier in 0..later { jobs[earlier].span.end <= jobs[later].span.start }
  }
}

// No job meets a power cut, either as it's entered or as the bad day stretches it.
pub spec fn jobs_avoid_cuts(plant: Plant, jobs: [Job]) -> Bool {
  every job in jobs {
    (every cut in plant.power_cuts { job.span.end <= cut.start or cut.end <= job.span.start })
      and not (plant.bad_day?.day is some(day)
        and plant.is_cut_on(day, job.span.start, job.span.end))
  }
}

// The books

// The blocks of one size that came in as opening stock or from the hoist.
pub spec fn harvested_blocks(plant: Plant, jobs: [Job], can: Int) -> Int {
  opening = plant.stock.sum(lot => if lot.can == can { lot.blocks } else { 0 })
  opening + jobs.sum(job => match job.task {
    :harvest(harvest) if harvest.can == can => harvest.blocks
    else => 0
  })
}

pub spec fn loaded_blocks(sales: [Sale], can: Int) -> Int {
  sales.sum(sale => if sale.can == can { sale.blocks } else { 0 })
}

// No false promise

// Each block that a boat ordered is either loaded, in the right size, or counted as short.
pub spec fn sales_match_orders(plant: Plant, sales: [Sale]) -> Bool {
  sales.size <= plant.orders.size and every id, sale in sales {
    sale.can == plant.orders[id].can and sale.blocks + sale.short == plant.orders[id].blocks
  }
}

// Each boat loads in the minute that it leaves, and none is passed over.
pub spec fn boats_load_on_time(plant: Plant, sales: [Sale], now: Minute) -> Bool {
  (every id, sale in sales {
    plant.orders.get(id)?.departs == sale.loaded_at and sale.loaded_at <= now
  }) and if plant.orders.get(sales.size) is some(next) { now <= next.departs } else { true }
}

// The blocks of one size that boats loaded in the minutes `from` to `to`, inclusive.
spec fn loaded_during(sales: [Sale], can: Int, from: Int, to: Int) -> Int {
  sales.sum(sale => if sale.can == can and from <= sale.loaded_at <= to { sale.blocks } else { 0 })
}

pub spec fn opening_during(stock: [Stock], can: Int, from: Int, to: Int) -> Int {
  stock.sum(lot => if lot.can == can and from <= lot.harvested <= to { lot.blocks } else { 0 })
}

spec fn hoisted_during(jobs: [Job], can: Int, from: Int, to: Int) -> Int {
  jobs.sum(job => match job.task {
    :harvest(harvest) if harvest.can == can and from <= job.span.end <= to => harvest.blocks
    else => 0
  })
}

// The blocks of one size whose harvest had ended by `to`, and that hadn't melted by `from`.
spec fn good_during(plant: Plant, jobs: [Job], can: Int, from: Int, to: Int) -> Int {
  earliest = from - plant.store.keeps_hours * 60
  opening_during(plant.stock, can, earliest, to) + hoisted_during(jobs, can, earliest, to)
}

// The boats that leave in any stretch of time load no more than the ice that was in the store,
// unmelted, during it.
pub spec fn boats_load_only_good_ice(plant: Plant, jobs: [Job], sales: [Sale]) -> Bool {
  every can in 0..plant.cans.size {
    every from: Minute {
      every to: Minute {
        loaded_during(sales, can, from, to) <= good_during(plant, jobs, can, from, to)
      }
    }
  }
}

// What the boats have loaded leaves enough of that ice for what's still on the shelves.
pub spec fn shelves_hold_only_unsold_ice(
  plant: Plant,
  jobs: [Job],
  sales: [Sale],
  shelves: [Shelf],
  now: Minute,
) -> Bool {
  every can, shelf in shelves {
    every from: Minute {
      every to: Minute {
        if now <= to {
          loaded_during(sales, can, from, to) + unmelted(shelf.lots, from)
            <= good_during(plant, jobs, can, from, to)
        }
      }
    }
  }
}

// Cold is never free

// The tank has run once for each minute on the clock, with power just outside the cuts.
pub spec fn ran_with_entered_cuts(plant: Plant, tank: Tank, now: Minute) -> Bool {
  tank.power_history.size == now - plant.start and every elapsed, had_power in tank.power_history {
    had_power == not any cut in plant.power_cuts { cut.start <= plant.start + elapsed < cut.end }
  }
}

// The same, with the cuts as the tank's own day stretches them.
pub spec fn ran_with_stretched_cuts(plant: Plant, tank: Tank, now: Minute) -> Bool {
  tank.power_history.size == now - plant.start and every elapsed, had_power in tank.power_history {
    had_power == not plant.is_cut_on(tank.day, plant.start + elapsed, plant.start + elapsed + 1)
  }
}
