import ./audit
import ./samples { Sketch, kept_full, plant_with }

// Does the other jobs in their own minutes, but not this harvest or the refill that follows it.
fn is_on_time_without(house: House, harvest: Size) -> Bool {
  var replay = House(house.plant), skipped = 0
  for at, job in house.jobs {
    if at >= harvest and job.frame == house.jobs[harvest].frame and skipped < 2 {
      skipped += 1
      continue
    }

    replay.wait_until(job.span.start)
    if not replay.can_move(job.frame) { return false }
    replay.move(job.frame)
  }

  true
}

// The search seldom wastes a harvest, and keep-full often does.
test "an unsold harvest stays only if another job would be late without it" (sketch: Sketch) {
  set_time_limit(120s)
  made = sketch.to_plant()
  full = kept_full(made)
  house = remove_all(made, full)
  audit.check_hoist(house)
  audit.check_books(house)
  expect house.milligrams_short() <= full.milligrams_short()
  expect unsold_harvests(house).all(job => not is_on_time_without(house, job))
}

test "an unsold harvest takes its refill with it" {
  var made = plant_with([:empty], [(20, 1)])
  made.orders[0].can = 1
  full = kept_full(made)
  expect full.jobs.size == 3 and unsold_harvests(full) == [1]
  expect remove_one(made, full).map(house => house.jobs.size) == 1
}

// No boat wants the first frame's size, but cooling its six tonnes would slow the second frame.
test "an unsold harvest stays if a boat would be short without it" {
  var made = plant_with([:solid, :ice_mm(70)], [(2, 10)])
  made.frames[0].can = 1
  made.frames[0].cans = 1000
  made.hoist.refill_minutes = 180
  made.orders[0].departs = kept_full(made).jobs[1].span.end  // The second frame is just in time.
  full = kept_full(made)
  expect full.blocks_short() == 0 and unsold_harvests(full) == [0]
  expect remove_one(made, full) is none
}
