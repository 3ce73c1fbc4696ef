import ./clock { Span }
import ./plant { BadDay, Day }
import ./samples { Sketch, plant_with, run }

const plain = Tactics { harvest_order: :next_boat, max_freezing: 99 }

fn refills(house: House) -> List<Minute> {
  house.jobs.filter(job => job.task is :refill).map(job => job.span.start)
}

test "fills only the frames that the orders need" {
  made = plant_with([:empty, :empty, :empty], [(24, 15)])
  house = run(made, plain)
  expect refills(house) == [0, 10] and house.blocks_short() == 0
  expect refills(run(made, Tactics { ..plain, harvest_order: :keep_full })).size == 6
}

test "fills nothing for a boat that leaves too soon" {
  made = plant_with([:empty, :empty, :empty], [(2, 30), (20, 10)])
  house = run(made, plain)
  expect refills(house) == [0] and house.sales.map(sale => sale.short) == [30, 0]
}

test "leaves solid blocks in the brine until they'd last in the store" {
  made = plant_with([:solid], [(40, 10)])
  house = run(made, plain)
  expect house.jobs.map(job => job.span.end) == [28 * 60] and house.blocks_short() == 0
}

test "fills a second frame late, when the first one's leftovers will have melted" {
  var made = plant_with([:water, :empty], [(15, 2), (20, 2)])
  made.store.keeps_hours = 2
  expect run(made, Tactics { ..plain, slack_percent: 30 }).blocks_short() == 0

  // Filled at once, the second frame makes the first miss its boat.
  hasty = run(made, plain)
  expect refills(hasty) == [0] and hasty.sales.map(sale => sale.short) == [2, 0]
}

test "harvests ahead of a power cut that lasts past the departure" {
  var made = plant_with([:solid], [(20, 10)])
  made.power_cuts = [Span { start: 10 * 60, end: 21 * 60 }]
  expect run(made, plain).blocks_short() == 0
}

test "each harvest order picks its own frame" {
  (harvest_order, first) =
    each((HarvestOrder.rotation, 0), (:next_boat, 1), (:biggest_first, 2), (:best_fit, 3))
  var made = plant_with([:solid, :solid, :solid, :solid], [(1, 5), (2, 4)])
  made.orders[0].can = 1
  made.frames[1].can = 1
  made.frames[2].cans = 20
  made.frames[3].cans = 4
  expect run(made, Tactics { ..plain, harvest_order }).jobs[0].frame == first
}

test "in rotation, a frame that has just been moved waits for the others" {
  made = plant_with([:solid, :solid, :solid], [(1, 30), (40, 30)])
  house = run(made, Tactics { ..plain, harvest_order: each(HarvestOrder.rotation, :keep_full) })
  expect house.jobs[..6].map(job => job.frame) == [0, 1, 2, 0, 1, 2]
}

test "a pause keeps warm cans out until the next boat's ice is harvested" {
  made = plant_with([:ice_mm(55), :empty, :empty, :empty], [(5, 10), (40, 30)])
  expect run(made, plain).blocks_short() == 10

  paused = run(made, Tactics { ..plain, pauses: [Pause { order_id: 0, from: 0 }] })
  expect paused.blocks_short() == 0 and refills(paused)[0] == paused.jobs[0].span.end
}

test "fills nothing for a boat that the bad day's water or the spare minutes would miss" {
  var made = plant_with([:empty], [(14, 10)])
  made.compressor.cooling_kw = 1000.0
  fresh = made.cans[0].heat_when_filled(28.0)
  made.orders[0].departs = 10 + made.cans[0].minutes_to_freeze(fresh, -12.0, 120.0) + 10
  expect run(made, plain).blocks_short() == 0

  (water_c, spare_minutes) = each((35.0, 0), (28.0, 1))
  made.bad_day = BadDay { day: Day { ..made.expected_day(), water_c }, spare_minutes }
  expect refills(run(made, plain)) == []
}

test "a late refill leaves room for the spare minutes" {
  var made = plant_with([:empty], [(48, 10)])
  late = Tactics { ..plain, slack_percent: 30 }
  unspared = refills(run(made, late))[0]
  made.bad_day = BadDay { day: made.expected_day(), spare_minutes: 600 }
  house = run(made, late)
  expect refills(house) == [unspared - 600] and house.blocks_short() == 0
}

test "keep-full harvests as soon as the spare minutes allow" {
  var made = plant_with([:water], [(72, 1)])
  made.bad_day = BadDay { day: Day { ..made.expected_day(), water_c: 35.0 }, spare_minutes: 20 }
  jobs = run(made, Tactics { ..plain, harvest_order: :keep_full }).jobs
  spares = jobs.filter_map(job => job.spare())
  expect spares.size >= 3 and spares.all(spare => spare.bad_day == 20 and spare.expected_day > 20)
}

test "keep-full does each job at the first round time that it can" {
  var made = plant_with([:solid, :solid], [(2, 1)])
  made.start = 1
  made.hoist.harvest_minutes = 16
  made.round_minutes = 15
  jobs = run(made, Tactics { ..plain, harvest_order: :keep_full }).jobs
  expect jobs.map(job => (job.span.start, job.span.end))
    == [(15, 31), (45, 61), (75, 85), (90, 100)]
}

test "fills nothing for a boat that the wait for a round time would miss" {
  var made = plant_with([:empty], [(14, 10)])
  made.compressor.cooling_kw = 1000.0
  made.round_minutes = 30
  solid_at = 10 + made.cans[0].minutes_to_freeze(made.cans[0].heat_when_filled(28.0), -12.0, 120.0)
  expect solid_at % 30 != 0
  made.orders[0].departs = solid_at.round_up(30) + 10
  expect run(made, plain).blocks_short() == 0

  made.orders[0].departs -= 1
  expect refills(run(made, plain)) == []
}

// The first frame is solid in time for the first boat, but not by a round time, so it's left for
// the second.
test "doesn't count on a frame for a boat that the wait for a round time would miss" {
  var made = plant_with([:water, :empty], [(14, 10), (20, 10)])
  made.compressor.cooling_kw = 1000.0
  made.round_minutes = 30
  solid_at = made.cans[0].minutes_to_freeze(made.cans[0].heat_when_filled(28.0), -12.0, 120.0)
  made.orders[0].departs = solid_at + 10
  house = run(made, plain)
  expect refills(house) == [] and house.sales.map(sale => sale.short) == [10, 0]
}

// Rehearses the sales on a copy of the real shelf.
fn need_on_shelf(
  foreman: Foreman,
  house: House,
  can: CanId,
  from: Minute,
  coming: [FrameId],
) -> Need? {
  var shelf = copy house.shelves[can], waiting = coming.reversed()
  for order in house.plant.orders[house.sales.size..].filter(order => order.can == can) {
    var lacking = order.blocks - shelf.sell(order.blocks, order.departs)
    while lacking > 0 and waiting.last() is some(frame) {
      ready = soonest_in_store(house.plant, max(foreman.ready_from[frame], house.now))
      if ready > order.departs { break }
      harvested = max(ready, foreman.harvest_time(house.plant, order.departs))
      good_until = harvested + house.plant.store.keeps_minutes()
      shelf.add(Lot { blocks: house.plant.frames[frame].cans, good_until })
      lacking -= shelf.sell(lacking, order.departs)
      _ = waiting.pop()
    }

    if lacking > 0 and order.departs >= from {
      return Need { departs: order.departs, blocks: lacking }
    }
  }

  none
}

test "the rehearsal finds the same need as the store's own books" (sketch: Sketch) {
  made = sketch.to_plant()
  frames: List<FrameId> = List.filled_by(made.frames.size, id => id)
  var house = House(made)
  var foreman = Foreman(house, plain)
  while house.now < made.end() {
    for can in 0..made.cans.size {
      coming = frames.filter(id => made.frames[id].can == can)
      for from in [house.now, house.now + 10 * 60] {
        expect foreman.first_need(house, can, from, coming)
          == need_on_shelf(foreman, house, can, from, coming)
      }
    }

    if foreman.next_frame(house) is some(frame) {
      house.move(frame)
      foreman.record_move(house, frame)
    }

    house.wait_until(house.now + 30)
  }
}

test "a run is given up just when it's over the limit" (sketch: Sketch) {
  made = sketch.to_plant()
  house = run(made, plain)
  short = house.milligrams_short()
  expect trial.run_within(Foreman(House(made), plain), House(made), short)?.jobs == house.jobs
  expect trial.run_within(Foreman(House(made), plain), House(made), short - 1) is none
}

test "a run is given up once a boat has left too short" {
  made = plant_with([], [(1, 1), (2, 1)])
  expect trial.run_within(Foreman(House(made), plain), House(made), 0) is none
}
