import ./samples { plant_with }

test "a frame with the thinnest liquid core can't be harvested" {
  made = plant_with([:ice_mm(74), :ice_mm(75), :water, :empty], [(1, 10)])
  house = House(made)
  expect [0, 1, 2, 3].map(frame => house.can_harvest(frame)) == [false, true, false, false]
  expect [0, 1, 2, 3].map(frame => house.can_refill(frame)) == [false, false, false, true]
}

test "ice that thaws in a power cut has to freeze again before it's harvested" {
  var made = plant_with([:solid], [(72, 10)])
  made.power_cuts = [Span { start: 0, end: 48 * 60 }]
  var house = House(made)
  house.wait_until(48 * 60)
  expect not house.can_harvest(0)
  house.wait_until(60 * 60)
  expect house.can_harvest(0)
}

test "each job records the brine's temperature as it begins" {
  made = plant_with([:solid, :water, :water], [(2, 1)])
  var house = House(made)
  house.wait_until(30)
  for job in 0..2 {
    brine_c = house.tank.brine_c
    house.move(0)
    expect house.jobs[job].brine_c == brine_c and house.tank.brine_c > brine_c
  }
}

test "a harvest is in time for a boat only if it has ended when the boat leaves" {
  (begins, loaded) = each((50, 7), (51, 0))
  made = plant_with([:solid], [(1, 7), (2, 1)])
  var house = House(made)
  house.wait_until(begins)
  house.harvest(0)
  house.finish()
  expect house.sales.map(sale => (sale.blocks, sale.short)) == [(loaded, 7 - loaded), (1, 0)]
  expect house.shelves[0].stored() == 9 - loaded
}

test "an electric hoist starts no job that a power cut would interrupt" {
  (begins, is_clear) = each((20, true), (21, false), (39, false), (40, true))
  var made = plant_with([:solid, :empty], [(2, 1)])
  made.power_cuts = [Span { start: 30, end: 40 }]
  made.hoist.needs_power = each(true, false)
  var house = House(made)
  house.wait_until(begins)
  expect house.can_harvest(0) == (is_clear or not made.hoist.needs_power)
  expect house.can_refill(1) == house.can_harvest(0)
}

test "opening stock is sold while it lasts, and then written off" {
  var made = plant_with([], [(0, 2), (2, 3), (3, 4)])
  made.stock = [
    Stock { can: 0, blocks: 9, harvested: -600 },
    Stock { can: 1, blocks: 5, harvested: -600 },
  ]
  var house = House(made)
  house.finish()
  expect house.sales.map(sale => sale.short) == [0, 0, 4]
  expect house.shelves.map(shelf => (shelf.harvested, shelf.sold, shelf.melted))
    == [(9, 5, 4), (5, 0, 5)]
}
