// The ice house at work: the tank, the hoist and the store on one clock.
//
// Every schedule is made by calling a House's methods, so its claims hold however clever or
// mistaken the planner is. They're grouped by the rules of NOTES.md, and rules.stet spells them
// out.
import ./can { Joules }
import ./clock { Minute, Span }
import ./plant { CanId, FrameId, Plant }
import ./rules { opening_during }
import ./shelf { Lot, Shelf, unmelted }
import ./tank { Tank, is_solid_run }

// For how many minutes a frame had been solid on each day, when its harvest began.
pub data Spare { expected_day: Size, bad_day: Size }

// What a harvest records in a plan with a bad day. `heat` is that of each block on that day.
pub data BadDayHarvest { heat: Joules, spare: Spare }

// What came out of a frame. `heat` is that of each block.
pub data Harvest { can: CanId, blocks: Size, heat: Joules, bad_day: BadDayHarvest? }

pub type Task = harvest(Harvest) | refill

// One turn of the hoist. `brine_c` is measured as it begins.
pub data Job { frame: FrameId, task: Task, span: Span, brine_c: F64 }

// In a plan with a bad day, every harvest has its spare minutes, and no other job does.
pub fn Job.spare(self) -> Spare? {
  if @task is :harvest(harvest) { harvest.bad_day?.spare } else { none }
}

pub data Sale { can: CanId, blocks: Size, short: Size, loaded_at: Minute }

pub type House {
  pub readonly plant: read Plant,
  pub readonly now: Minute,
  pub readonly tank: Tank,
  pub readonly bad_tank: Tank?,       // The same tank, with the same jobs done, on the bad day.
  pub readonly shelves: List<Shelf>,  // One for each size of can.
  pub readonly jobs: List<Job> = [],
  pub readonly sales: List<Sale> = [],  // One for each order whose boat has left.
}
  // The parts fit together: one plant, one clock, and the same frames in the brine on both days.
  claim identical(@tank.plant, @plant) and @shelves.size == @plant.cans.size
  claim @plant.is_in_time_order() and @plant.start <= @now
  claim identical(@tank.day, @plant.expected_day())
  claim identical(@bad_tank?.day, @plant.bad_day?.day)
  claim if @bad_tank is some(bad) {
    identical(bad.plant, @plant) and bad.has_same_frames_as(@tank)
  }

  // Neither the plant nor a tank's history is ever rewritten.
  claim every method { identical(@plant, old @plant) }
  claim every method { @tank.remembers(old @tank) }
  claim every method {
    if @bad_tank is some(bad) and old @bad_tank is some(was) { bad.remembers(was) }
  }

  // No liquid core.
  claim rules.harvests_are_solid(@plant, @jobs)
  claim if @bad_tank is some(bad) { rules.harvests_have_time_to_spare(@plant, @jobs, @tank, bad) }
  claim rules.frames_stay_empty_until_refilled(@jobs, @tank)
  claim rules.frames_are_refilled_between_harvests(@jobs)

  // Whole frames.
  claim rules.harvests_take_every_can(@plant, @jobs)

  // One hoist. No job gets into the schedule without the claims on `harvest` or `refill`, and no
  // frame enters or leaves the brine without a job.
  claim every job in @jobs { job.span.start < job.span.end <= @now }
  claim rules.jobs_never_overlap(@jobs)
  claim if @plant.hoist.needs_power { rules.jobs_avoid_cuts(@plant, @jobs) }
  claim every method except [harvest, refill, move] { identical(@jobs, old @jobs) }
  claim every method except [harvest, refill, move] { @tank.has_same_frames_as(old @tank) }

  // The books. Each shelf balances its own, and these say where its blocks came from and went.
  claim every can, shelf in @shelves {
    shelf.harvested == rules.harvested_blocks(@plant, @jobs, can)
  }
  claim every can, shelf in @shelves { shelf.sold == rules.loaded_blocks(@sales, can) }

  // No false promise.
  claim rules.sales_match_orders(@plant, @sales)
  claim rules.boats_load_on_time(@plant, @sales, @now)
  claim rules.boats_load_only_good_ice(@plant, @jobs, @sales)
  claim rules.shelves_hold_only_unsold_ice(@plant, @jobs, @sales, @shelves, @now)

  // Cold is never free. Tank has the claims on what happens in each minute.
  claim rules.ran_with_entered_cuts(@plant, @tank, @now)
  claim if @bad_tank is some(bad) { rules.ran_with_stretched_cuts(@plant, bad, @now) }

  // Round times.
  claim if @plant.round_minutes is some(step) {
    every job in @jobs { job.span.start.floor_mod(60) % step == 0 }
  }

// The last boat has left, and every one of the plant's orders has its sale.
pub spec fn House.has_finished(self, plant: Plant) -> Bool {
  identical(@plant, plant) and @sales.size == plant.orders.size
}

pub fn fresh_lot(plant: Plant, blocks: Size, harvested: Minute) -> Lot {
  Lot { blocks, good_until: harvested + plant.store.keeps_minutes() }
}

pub fn House.new(plant: Plant) -> House {
  proved require plant.is_in_time_order()

  claim identical(result.plant, plant)

  var shelves = List.filled(plant.cans.size, Shelf())
  for at, stock in plant.stock {
    invariant every can, shelf in shelves {
      every from: Minute {
        every to: Minute {
          if plant.start <= to {
            unmelted(shelf.lots, from)
              <= opening_during(plant.stock[..at], can, from - plant.store.keeps_hours * 60, to)
          }
        }
      }
    }

    shelves[stock.can].add(fresh_lot(plant, stock.blocks, stock.harvested))
  }

  House {
    plant,
    now: plant.start,
    tank: Tank(plant, plant.expected_day()),
    bad_tank: if plant.bad_day is some(bad_day) { Tank(plant, bad_day.day) } else { none },
    shelves,
  }
}

// The bad day's tank, if there is one. Its power cuts cover the expected day's, and its freezing is
// likely to set the pace.
pub fn House.worst_tank(self) -> read Tank { @bad_tank else @tank }

fn House.load_next_boat(edit self) {
  proved require @plant.orders.get(@sales.size) is some(next) and next.departs <= @now

  // A boat is short only if it took all the good ice of its size.
  claim @sales.last() is some(sale)
    and @sales == old @sales + [sale]
    and (sale.short == 0 or sale.blocks == unmelted((old @shelves)[sale.can].lots, @now))

  order = @plant.orders[@sales.size]
  blocks = @shelves[order.can].sell(order.blocks, @now)
  @sales.push(Sale { can: order.can, blocks, short: order.blocks - blocks, loaded_at: @now })
}

fn House.load_departing_boats(edit self) {
  claim if @plant.orders.get(@sales.size) is some(next) { @now < next.departs }

  while @plant.orders.get(@sales.size) is some(order) and order.departs <= @now {
    @load_next_boat()
  }
}

// Boats load as their minute passes, so a harvest that ends just as one departs is in time for it.
pub fn House.pass_minute(edit self) {
  claim @now == old @now + 1

  @load_departing_boats()
  minute = Span { start: @now, end: @now + 1 }
  @tank.run_minute(@plant.has_power(@tank.day, minute))
  if edit @bad_tank is some(bad) { bad.run_minute(@plant.has_power(bad.day, minute)) }
  @now += 1
}

pub fn House.wait_until(edit self, time: Minute) {
  claim @now == max(old @now, time)

  while @now < time { @pass_minute() }
}

// What has to be true for a job to begin. Every caller has to prove it, so nothing is left to check
// at run time. The `can_` functions below are how the planner finds out.
spec fn House.may_hoist(self, minutes: Int) -> Bool {
  ends = @now + minutes
  is_clear = every cut in @plant.power_cuts { ends <= cut.start or cut.end <= @now }
  is_cut_on_bad_day = @plant.bad_day?.day is some(day) and @plant.is_cut_on(day, @now, ends)
  @plant.is_round(@now)
    and ends <= @plant.end()
    and ((is_clear and not is_cut_on_bad_day) or not @plant.hoist.needs_power)
}

pub spec fn House.may_harvest(self, frame: FrameId) -> Bool {
  @tank.may_lift(frame)
    and (if @bad_tank is some(bad) and @plant.bad_day is some(bad_day) {
      wait = min(bad_day.spare_minutes, @now - @plant.start)
      bad.may_lift(frame)
        and @tank.solid_minutes[frame] >= wait
        and bad.solid_minutes[frame] >= wait
    } else {
      true
    })
    and @may_hoist(@plant.hoist.harvest_minutes)
}

pub spec fn House.may_refill(self, frame: FrameId) -> Bool {
  frame < @tank.heats.size
    and @tank.heats[frame] is none
    and @may_hoist(@plant.hoist.refill_minutes)
}

pub spec fn House.may_move(self, frame: FrameId) -> Bool {
  @may_harvest(frame) or @may_refill(frame)
}

pub fn House.is_at_round_time(self) -> Bool { @plant.round_up(@now) == @now }

fn House.can_hoist(self, minutes: Int) -> Bool {
  span = Span { start: @now, end: @now + minutes }
  @is_at_round_time()
    and span.end <= @plant.end()
    and (not @plant.hoist.needs_power or @plant.has_power(@worst_tank().day, span))
}

fn House.is_ready(self, frame: FrameId) -> Bool {
  if @bad_tank is some(bad) and @plant.bad_day is some(bad_day) {
    // A frame that has been solid ever since the start needn't wait for its spare minutes.
    wait = min(bad_day.spare_minutes, @now - @plant.start)
    bad.has_been_solid_for(frame, wait) and @tank.has_been_solid_for(frame, wait)
  } else {
    @tank.is_solid(frame)
  }
}

pub fn House.can_harvest(self, frame: FrameId) -> Bool {
  claim result == @may_harvest(frame)

  @is_ready(frame) and @can_hoist(@plant.hoist.harvest_minutes)
}

pub fn House.can_refill(self, frame: FrameId) -> Bool {
  claim result == @may_refill(frame)

  @tank.is_empty(frame) and @can_hoist(@plant.hoist.refill_minutes)
}

pub fn House.can_move(self, frame: FrameId) -> Bool {
  claim result == @may_move(frame)

  @can_harvest(frame) or @can_refill(frame)
}

// The schedule has gained one job, which took all the time since `earlier` and moved no frame but
// this one.
pub spec fn House.has_done_one_job_since(self, earlier: House, frame: FrameId) -> Bool {
  @jobs.last() is some(job)
    and identical(@jobs, earlier.jobs + [job])
    and job.frame == frame
    and job.span == Span { start: earlier.now, end: @now }
    and every other in 0..min(@tank.heats.size, earlier.tank.heats.size) {
      other == frame or (@tank.heats[other] is none) == (earlier.tank.heats[other] is none)
    }
}

// The frame leaves the brine as the job begins, and its blocks reach the store as the job ends.
pub fn House.harvest(edit self, frame: FrameId) {
  proved require @may_harvest(frame)

  // The job begins now, and records the heat that the frame has in the tank now.
  claim @has_done_one_job_since(old self, frame)
  claim @now == old @now + @plant.hoist.harvest_minutes
  claim @jobs[@jobs.size - 1].task is :harvest(lifted) and (old @tank.heats)[frame] == lifted.heat
  claim if old @bad_tank is some(bad) {
    @jobs[@jobs.size - 1].task is :harvest(lifted) and bad.heats[frame] == lifted.bad_day?.heat
  }

  // No ice stays behind to be harvested twice.
  claim @tank.heats[frame] is none

  span = Span { start: @now, end: @now + @plant.hoist.harvest_minutes }
  brine_c = @tank.brine_c
  harvest = Harvest {
    can: @plant.frames[frame].can,
    blocks: @plant.frames[frame].cans,
    heat: @tank.lift(frame),
    bad_day: if edit @bad_tank is some(bad) {
      spare = Spare { expected_day: @tank.solid_minutes[frame], bad_day: bad.solid_minutes[frame] }
      BadDayHarvest { heat: bad.lift(frame), spare }
    } else {
      none
    },
  }

  spec until = span.start - @plant.start
  prove if @bad_tank is some(bad) {
    harvest.bad_day?.spare is some(spare)
      and is_solid_run(@tank.heat_history, frame, until, spare.expected_day)
      and is_solid_run(bad.heat_history, frame, until, spare.bad_day)
  }

  @wait_until(span.end)
  prove if @bad_tank is some(bad) {
    harvest.bad_day?.spare is some(spare)
      and is_solid_run(@tank.heat_history, frame, until, spare.expected_day)
      and is_solid_run(bad.heat_history, frame, until, spare.bad_day)
  }

  @shelves[harvest.can].add(fresh_lot(@plant, harvest.blocks, span.end))
  @jobs.push(Job { frame, task: :harvest(harvest), span, brine_c })
}

// The warm cans enter the brine as the job ends.
pub fn House.refill(edit self, frame: FrameId) {
  proved require @may_refill(frame)

  claim @has_done_one_job_since(old self, frame)
  claim @now == old @now + @plant.hoist.refill_minutes
  claim @jobs[@jobs.size - 1].task is :refill and @tank.is_freshly_filled(frame)
  claim if @bad_tank is some(bad) { bad.is_freshly_filled(frame) }

  span = Span { start: @now, end: @now + @plant.hoist.refill_minutes }
  brine_c = @tank.brine_c
  @wait_until(span.end)
  @tank.lower_filled(frame)
  if edit @bad_tank is some(bad) { bad.lower_filled(frame) }
  @jobs.push(Job { frame, task: :refill, span, brine_c })
}

// Does whichever job the frame is ready for.
pub fn House.move(edit self, frame: FrameId) {
  proved require @may_move(frame)

  claim @has_done_one_job_since(old self, frame)

  if @tank.is_empty(frame) { @refill(frame) } else { @harvest(frame) }
}

// Sees the remaining boats off, and closes the books.
pub fn House.finish(edit self) {
  claim @has_finished(old @plant)

  @wait_until(@plant.end())
  @load_departing_boats()
  for edit shelf in @shelves { shelf.write_off_melted(@now) }
}

pub fn House.blocks_short(self) -> Int {
  // The verdict and the exit code rest on this.
  claim (result == 0) == every id, sale in @sales { sale.blocks == @plant.orders[id].blocks }

  @sales.sum(sale => sale.short)
}

pub fn House.milligrams_short_in(self, sales: [Sale]) -> i128 {
  sales.sum(sale => i128(sale.short) * i128(@plant.cans[sale.can].milligrams()))
}

pub fn House.milligrams_short(self) -> i128 { @milligrams_short_in(@sales) }

pub fn House.kg_short(self) -> F64 { F64(@milligrams_short()) / 1e6 }
