import ./foreman { Tactics }
import ./samples { kept_full, plant_with }

test "repair delays the one refill that makes a boat short" {
  var made = plant_with([:water, :empty], [(15, 2), (20, 2)])
  made.store.keeps_hours = 2
  hasty = samples.run(made, Tactics { harvest_order: :next_boat, max_freezing: 2 })
  expect hasty.blocks_short() == 2 and repair(House(made), hasty, 2000).blocks_short() == 0
}

test "trimming leaves only the jobs that the orders need" {
  made = plant_with([:empty, :empty, :empty], [(30, 15)])
  full = kept_full(made)
  trimmed = trim(House(made), full, 100)
  expect (full.jobs.size, trimmed.jobs.size, trimmed.blocks_short()) == (9, 4, 0)
}
