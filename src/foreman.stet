// Decides what the hoist does next, by following one set of tactics until the last boat leaves.
import ./clock { Minute }
import ./house { House }
import ./plant { CanId, FrameId, OrderId, Plant }
import ./shelf { Lot }
import ./trial { Crew }

// Which frame gets the hoist when several are waiting for it. `keep_full` makes all the ice that it
// can, and the others make it only for the boats' orders.
pub table HarvestOrder | label: Str {
  next_boat            | "next-boat"
  rotation             | "rotation"
  biggest_first        | "biggest-first"
  best_fit             | "best-fit"
  keep_full            | "keep-full"
}

// From `from` until the store can fill this order or its boat leaves, no warm cans enter the brine.
pub data Pause { order_id: OrderId, from: Minute }

pub data Tactics {
  harvest_order: HarvestOrder,
  // Refills wait while this many frames are freezing.
  max_freezing: Int,
  // A frame is filled for a boat only if it has this share of its ideal freezing time to be ready
  // in.
  allowance_percent: Int = 100,
  // A refill waits until its time to spare, beyond that allowance, is down to this share.
  slack_percent: Int? = none,
  // Blocks stay in the brine until their boat leaves within this share of their life in the store.
  lead_percent: Int = 100,
  pauses: List<Pause> = [],
}

// These hold no refill or harvest back.
pub fn plain_tactics(plant: Plant, harvest_order: HarvestOrder) -> Tactics {
  Tactics { harvest_order, max_freezing: plant.frames.size }
}

// Blocks that a boat would leave without, as things stand.
data Need { departs: Minute, blocks: Int }

pub type Foreman {
  tactics: Tactics,
  ideal_minutes: List<Int>,  // For each size of can, how long it takes to freeze at best.
  ready_from: List<Minute>,  // For each frame, the soonest that it could be harvested.
  last_moved: List<Minute>,
}

pub fn Foreman.new(house: House, take tactics: Tactics) -> Foreman {
  plant = house.plant
  coldest_c = min(plant.tank.setpoint_c, plant.tank.start_c)
  wall = plant.tank.stirred_w_per_m2_c
  too_long = plant.end() - plant.start + 1
  tank = house.worst_tank()
  ideal_minutes = plant.cans.map(
    size => size.minutes_to_freeze(
      size.heat_when_filled(tank.day.water_c),
      coldest_c,
      wall,
      too_long,
    )
  )
  var ready_from = List.filled(plant.frames.size, house.now)
  for id, frame in plant.frames {
    heat = tank.heats[id] else continue
    if tank.is_solid(id) { continue }
    freezing = plant.cans[frame.can].minutes_to_freeze(heat, coldest_c, wall, too_long)
    ready_from[id] = plant.ready_at(house.now + freezing)
  }

  var last_moved = List.filled(plant.frames.size, plant.start)
  for job in house.jobs { last_moved[job.frame] = job.span.end }
  Foreman { tactics, ideal_minutes, ready_from, last_moved }
}

// The earliest that a harvest for a boat may end.
fn Foreman.harvest_time(self, plant: Plant, departs: Minute) -> Minute {
  departs - plant.store.keeps_minutes() * @tactics.lead_percent / 100
}

// The earliest that a harvest can end, if its frame is ready at `ready_from`.
fn soonest_in_store(plant: Plant, ready_from: Minute) -> Minute {
  plant.round_up(ready_from) + plant.hoist.harvest_minutes
}

// Rehearses the coming sales of one size, to find the first boat that leaves at `from` or later and
// would be short. The frames in `coming` are counted on too, in that order.
fn Foreman.first_need(self, house: House, can: CanId, from: Minute, coming: [FrameId]) -> Need? {
  plant = house.plant
  stored = house.shelves[can].lots

  // This runs in every minute, so it mustn't go through the store again for each order. The oldest
  // blocks go first, so only one lot at a time is partly sold.
  var lot = Lot { blocks: 0, good_until: house.now }, lots_used = 0, frames_used = 0
  for order in plant.orders[house.sales.size..] {
    if order.can != can { continue }
    var lacking = order.blocks - lot.sell(order.blocks, order.departs)
    while lacking > 0 {
      if stored.get(lots_used) is some(next) {
        lot = next
        lots_used += 1
      } else {
        frame = coming.get(frames_used) else break
        ready = soonest_in_store(plant, max(@ready_from[frame], house.now))
        if ready > order.departs { break }
        good_until = max(ready, @harvest_time(plant, order.departs)) + plant.store.keeps_minutes()
        lot = Lot { blocks: plant.frames[frame].cans, good_until }
        frames_used += 1
      }

      lacking -= lot.sell(lacking, order.departs)
    }

    if lacking > 0 and order.departs >= from {
      return Need { departs: order.departs, blocks: lacking }
    }
  }

  none
}

fn has_solid_frame(house: House, can: CanId) -> Bool {
  for id, frame in house.plant.frames {
    if frame.can == can and house.tank.is_solid(id) { return true }
  }

  false
}

// The boat that a harvest of this size would be for, if it began now.
fn Foreman.harvest_need(self, house: House, can: CanId) -> Need? {
  if not has_solid_frame(house, can) { return none }  // This only saves rehearsing the sales.
  ready = house.now + house.plant.hoist.harvest_minutes
  need = try @first_need(house, can, ready, [])
  if ready >= @harvest_time(house.plant, need.departs) { need } else { none }
}

// The boat that a refill of this size would be for, if it began now.
fn Foreman.refill_need(self, house: House, can: CanId) -> Need? {
  plant = house.plant
  var coming = List<FrameId>()
  coming.reserve(plant.frames.size)
  for id, frame in plant.frames {
    if frame.can == can and not house.tank.is_empty(id) { coming.push(id) }
  }

  coming.sort_by(id => @ready_from[id])
  freezing = @ideal_minutes[can] * @tactics.allowance_percent / 100
  ready = soonest_in_store(plant, plant.ready_at(house.now + plant.hoist.refill_minutes + freezing))
  need = try @first_need(house, can, ready, coming)
  slack_percent = @tactics.slack_percent else return need
  if need.departs - ready <= @ideal_minutes[can] * slack_percent / 100 { need } else { none }
}

fn Foreman.is_in_force(self, house: House, pause: Pause) -> Bool {
  order = house.plant.orders[pause.order_id]
  pause.from <= house.now < order.departs
    and @first_need(house, order.can, order.departs, [])?.departs == order.departs
}

fn Foreman.refills_wait(self, house: House) -> Bool {
  house.worst_tank().frames_freezing() >= @tactics.max_freezing
    or @tactics.pauses.any(pause => @is_in_force(house, pause))
}

// The frames that the hoist could usefully move now, each with the need that it would meet.
fn Foreman.waiting_frames(self, house: House) -> List<(FrameId, Need)> {
  claim every entry in result { house.may_move(entry.0) }

  plant = house.plant
  refills_wait = @refills_wait(house)
  var waiting = List<(FrameId, Need)>()
  for can in 0..plant.cans.size {
    invariant every entry in waiting { house.may_move(entry.0) }

    harvest_need = @harvest_need(house, can)
    refill_need = if refills_wait { none } else { @refill_need(house, can) }
    if harvest_need is none and refill_need is none { continue }  // This only saves time.
    for id, frame in plant.frames {
      if frame.can != can { continue }
      if harvest_need is some(need) and house.can_harvest(id) { waiting.push((id, need)) }
      if refill_need is some(need) and house.can_refill(id) { waiting.push((id, need)) }
    }
  }

  waiting
}

// Of the waiting frames, the one that ranks lowest. A tie goes to the one that's listed first.
fn Foreman.first_waiting(self, house: House, rank: fn(FrameId, Need) -> (Int, Int)) -> FrameId? {
  @waiting_frames(house).min_by(((id, need)) => (rank(id, need), id)).map(((id, _)) => id)
}

fn Foreman.longest_unmoved(self, house: House) -> FrameId? {
  claim if result is some(frame) { house.may_move(frame) }

  var movable = List<FrameId>()
  for id in 0..@last_moved.size {
    invariant every frame in movable { house.may_move(frame) }

    if house.can_move(id) { movable.push(id) }
  }

  movable.min_by(id => @last_moved[id])
}

pub Foreman is Crew {
  fn next_frame(self, house: House) -> FrameId? {
    if not house.is_at_round_time() { return none }  // This only saves rehearsing the sales.
    plant = house.plant
    match @tactics.harvest_order {
      :next_boat => @first_waiting(house, (id, need) => (need.departs, -plant.frame_milligrams(id)))
      :rotation => @first_waiting(house, (id, _) => (@last_moved[id], 0))
      :biggest_first =>
        @first_waiting(house, (id, need) => (-plant.frame_milligrams(id), need.departs))
      :best_fit => @first_waiting(
        house,
        (id, need) => ((plant.frames[id].cans - need.blocks).abs(), need.departs),
      )
      :keep_full => @longest_unmoved(house)
    }
  }

  fn record_move(edit self, house: House, frame: FrameId) {
    plant = house.plant
    @last_moved[frame] = house.now
    @ready_from[frame] = plant.ready_at(house.now + @ideal_minutes[plant.frames[frame].can])
  }
}
