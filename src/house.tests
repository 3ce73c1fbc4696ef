import ./plant { BadDay, Day, RoundMinutes, Stock }
import ./samples { plant_with }

test "a frame with the thinnest liquid core can't be harvested" {
  made = plant_with([:ice_mm(74), :ice_mm(75), :water, :empty], [(1, 10)])
  house = House(made)
  expect [0, 1, 2, 3].map(frame => house.can_harvest(frame)) == [false, true, false, false]
  expect [0, 1, 2, 3].map(frame => house.can_refill(frame)) == [false, false, false, true]
}

test "ice that thaws in a power cut has to freeze again before it's harvested" {
  var made = plant_with([:solid], [(72, 10)])
  made.power_cuts = [Span { start: 0, end: 48 * 60 }]
  var house = House(made)
  house.wait_until(48 * 60)
  expect not house.can_harvest(0)
  house.wait_until(60 * 60)
  expect house.can_harvest(0)
}

test "each job records the brine's temperature as it begins" {
  made = plant_with([:solid, :water, :water], [(2, 1)])
  var house = House(made)
  house.wait_until(30)
  for job in 0..2 {
    brine_c = house.tank.brine_c
    house.move(0)
    expect house.jobs[job].brine_c == brine_c and house.tank.brine_c > brine_c
  }
}

test "a harvest is in time for a boat only if it has ended when the boat leaves" {
  (begins, loaded) = each((50, 7), (51, 0))
  made = plant_with([:solid], [(1, 7), (2, 1)])
  var house = House(made)
  house.wait_until(begins)
  house.harvest(0)
  house.finish()
  expect house.sales.map(sale => (sale.blocks, sale.short)) == [(loaded, 7 - loaded), (1, 0)]
  expect house.shelves[0].stored() == 9 - loaded
}

test "an electric hoist starts no job that a power cut would interrupt" {
  (begins, is_clear) = each((20, true), (21, false), (39, false), (40, true))
  var made = plant_with([:solid, :empty], [(2, 1)])
  made.power_cuts = [Span { start: 30, end: 40 }]
  made.hoist.needs_power = each(true, false)
  var house = House(made)
  house.wait_until(begins)
  expect house.can_harvest(0) == (is_clear or not made.hoist.needs_power)
  expect house.can_refill(1) == house.can_harvest(0)
}

test "opening stock is sold while it lasts, and then written off" {
  var made = plant_with([], [(0, 2), (2, 3), (3, 4)])
  made.stock = [
    Stock { can: 0, blocks: 9, harvested: -600 },
    Stock { can: 1, blocks: 5, harvested: -600 },
  ]
  var house = House(made)
  house.finish()
  expect house.sales.map(sale => sale.short) == [0, 0, 4]
  expect house.shelves.map(shelf => (shelf.harvested, shelf.sold, shelf.melted))
    == [(9, 5, 4), (5, 0, 5)]
}

fn House.wait_for_harvest(edit self, frame: FrameId) -> Minute {
  while @now < @plant.end() and not @can_harvest(frame) { @pass_minute() }
  @now
}

fn first_harvest(plant: Plant) -> Minute {
  var house = House(plant)
  if house.can_refill(0) { house.refill(0) }
  house.wait_for_harvest(0)
}

test "a harvest waits until its frame is solid on the bad day" {
  var made = plant_with([each(:water, :empty)], [(40, 10)])
  made.power_cuts = [Span { start: 200, end: 260 }]
  var worse = copy made
  var day = made.expected_day()
  match each(0..3) {
    0 => {
      day.water_c = 40.0
      worse.tank.water_c = 40.0
    }
    1 => {
      day.compressor.cooling_kw = 4.0
      worse.compressor.cooling_kw = 4.0
    }
    else => {
      day = Day { ..day, cuts_early_minutes: 30, cuts_late_minutes: 90 }
      worse.power_cuts = [Span { start: 170, end: 350 }]
    }
  }

  expect first_harvest(made) < first_harvest(worse) < made.end()
  expect first_harvest(Plant { ..made, bad_day: BadDay { day } }) == first_harvest(worse)
}

// This agitator puts in more heat than the compressor takes out, so a longer cut helps.
test "a harvest waits for the expected day, if that's the slower one" {
  var made = plant_with([:ice_mm(70)], [(40, 10)])
  made.tank.agitator_kw = 12.0
  made.tank.still_w_per_m2_c = made.tank.stirred_w_per_m2_c
  made.hoist.needs_power = false
  made.power_cuts = [Span { start: 300, end: 400 }]
  early = Plant { ..made, power_cuts: [Span { start: 0, end: 400 }] }
  bad_day = BadDay { day: Day { ..made.expected_day(), cuts_early_minutes: 300 } }
  expect first_harvest(early) < first_harvest(made)
  expect first_harvest(Plant { ..made, bad_day }) == first_harvest(made)
}

test "an electric hoist keeps out of a stretched cut, and a hand-worked one goes on" {
  (begins, is_clear) = each((15, true), (16, false), (46, false), (47, true))
  var made = plant_with([:solid, :empty], [(2, 1)])
  made.power_cuts = [Span { start: 30, end: 40 }]
  day = Day { ..made.expected_day(), cuts_early_minutes: 5, cuts_late_minutes: 7 }
  made.bad_day = BadDay { day }
  made.hoist.needs_power = each(true, false)
  var house = House(made)
  house.wait_until(begins)
  expect house.can_harvest(0) == (is_clear or not made.hoist.needs_power)
  expect house.can_refill(1) == house.can_harvest(0)
}

test "a cut is stretched unless it has ended by the start, even from after the last boat" {
  (start, end, is_clear) = each((-9, 0, true), (-9, 1, false), (129, 140, false), (130, 140, true))
  var made = plant_with([:solid], [(1, 1)])
  made.power_cuts = [Span { start, end }]
  day = Day { ..made.expected_day(), cuts_early_minutes: 90, cuts_late_minutes: 90 }
  made.bad_day = BadDay { day }
  var house = House(made)
  house.wait_until(30)
  expect house.can_harvest(0) == is_clear
}

test "a harvest waits for its spare minutes, counted from 0 in the first solid minute" {
  var made = plant_with([each(:water, :empty, :ice_mm(74))], [(40, 10)])
  solid_at = first_harvest(made)
  spare_minutes = each(0, 1, 1440)
  made.bad_day = BadDay { day: made.expected_day(), spare_minutes }
  expect first_harvest(made) == solid_at + spare_minutes
}

test "a frame that has been solid ever since the start needn't wait" {
  var made = plant_with([each(:solid, :ice_mm(75))], [(40, 10)])
  made.bad_day = BadDay { day: made.expected_day(), spare_minutes: 1440 }
  var house = House(made)
  house.wait_until(each(0, 1, 600))
  expect house.can_harvest(0)
}

test "thawing on just the bad day restarts that day's count" {
  var made = plant_with([:solid], [(72, 10)])
  made.power_cuts = [Span { start: 0, end: 6 * 60 }]
  day = Day { ..made.expected_day(), cuts_late_minutes: 24 * 60 }
  made.bad_day = BadDay { day }
  refrozen_at = first_harvest(made)
  made.bad_day = BadDay { day, spare_minutes: 45 }
  var house = House(made)
  begins = house.wait_for_harvest(0)
  house.harvest(0)
  expect 30 * 60 < refrozen_at and begins == refrozen_at + 45
  expect house.jobs[0].spare() == Spare { expected_day: begins, bad_day: 45 }
}

test "a frame that began solid has to wait once it's been refilled" {
  var made = plant_with([:solid], [(40, 10)])
  made.bad_day = BadDay { day: made.expected_day(), spare_minutes: 600 }
  var house = House(made)
  house.wait_until(700)
  house.harvest(0)
  house.refill(0)
  while not house.tank.is_solid(0) { house.pass_minute() }
  solid_at = house.now
  expect house.wait_for_harvest(0) == solid_at + 600
}

// The second plan starts at 23:03 on the last day of 1969, so its minutes are negative.
test "a job starts only at a round time on the clock, whenever the plan starts" {
  var made = plant_with([:solid, :empty], [(2, 1)])
  made.start = each(3, -57)
  (step, expected): (RoundMinutes, List<Int>) =
    each((5, [5, 10, 15, 20, 25, 30]), (10, [10, 20, 30]), (15, [15, 30]), (30, [30]))
  made.round_minutes = step
  var house = House(made), starts = List<Int>()
  for past_the_hour in 3..35 {
    expect house.can_harvest(0) == house.can_refill(1)
    if house.can_harvest(0) { starts.push(past_the_hour) }
    house.pass_minute()
  }

  expect starts == expected
}

test "a round start still has to leave a job clear of a power cut" {
  (cut_start, cut_end, begins) = each((10, 31, 0), (9, 30, 30), (9, 31, 60))
  var made = plant_with([:solid], [(2, 1)])
  made.power_cuts = [Span { start: cut_start, end: cut_end }]
  made.round_minutes = 30
  expect first_harvest(made) == begins
}
