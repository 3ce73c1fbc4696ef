// Works through a finished schedule again, with none of the planner's code. It tracks each block by
// itself, and each can by its thickness of ice, in steps of ten seconds.
import ./clock { Span, time_of_day }
import ./house { House }
import ./plant { Plant }
import ./tank { Tank }
import ./waste

const step_seconds = 10.0

pub fn check_all(house: House) {
  check_hoist(house)
  check_books(house)
  check_freezing(house)
  if house.plant.bad_day is not none { check_spare_minutes(house) }
}

fn is_dark(plant: Plant, minute: Int) -> Bool {
  plant.power_cuts.any(cut => cut.start <= minute < cut.end)
}

fn spare_minutes(plant: Plant) -> Int { plant.bad_day?.spare_minutes else 0 }

// The plant as the ice house would enter it, if it expected the bad day.
fn on_bad_day(plant: Plant) -> Plant {
  day = plant.bad_day?.day else return plant
  var worse = plant
  worse.compressor.cooling_kw = day.compressor.cooling_kw
  worse.tank.water_c = day.water_c
  for edit cut in worse.power_cuts {
    if cut.end <= plant.start { continue }
    cut = Span { start: cut.start - day.cuts_early_minutes, end: cut.end + day.cuts_late_minutes }
  }

  worse
}

pub fn check_hoist(house: House) {
  plant = house.plant
  worse = on_bad_day(plant)
  for minute in plant.start..house.now {
    is_cut = is_dark(plant, minute) or is_dark(worse, minute)
    allowed = if plant.hoist.needs_power and is_cut { 0 } else { 1 }
    expect house.jobs.count(job => job.span.start <= minute < job.span.end) <= allowed
  }

  for job in house.jobs {
    minutes = if job.task is :refill {
      plant.hoist.refill_minutes
    } else {
      plant.hoist.harvest_minutes
    }

    expect job.span.end - job.span.start == minutes
    if plant.round_minutes is some(step) {
      expect time_of_day(job.span.start)[3..].to_int() is some(past) and past % step == 0
    }
  }
}

// When a block was harvested, and by which job unless it's opening stock.
data Block { made: Int, job: Size? }

pub fn check_books(house: House) {
  plant = house.plant
  life = plant.store.keeps_hours * 60
  var unsold = List<Size>()
  for can, shelf in house.shelves {
    var blocks = List<Block>()
    for stock in plant.stock.filter(lot => lot.can == can) {
      blocks.grow_by(stock.blocks, Block { made: stock.harvested, job: none })
    }

    for at, job in house.jobs {
      frame = plant.frames[job.frame]
      if frame.can == can and job.task is not :refill {
        blocks.grow_by(frame.cans, Block { made: job.span.end, job: at })
        unsold.push(at)
      }
    }

    expect shelf.harvested == blocks.size
    for id, order in plant.orders {
      if order.can != can { continue }
      var loaded = 0
      while loaded < order.blocks {
        oldest = blocks.find_where(block => 0 <= order.departs - block.made <= life) else break
        if blocks.remove(oldest).job is some(job) { unsold.retain(at => at != job) }
        loaded += 1
      }

      expect house.sales[id].blocks == loaded and house.sales[id].short == order.blocks - loaded
    }

    expect shelf.melted == blocks.count(block => block.made + life < house.now)
    expect shelf.stored() == blocks.size - shelf.melted
  }

  expect waste.unsold_harvests(house) == unsold.sorted()
}

// Lengths are in metres.
data ModelCan { width: F64, length: F64, depth: F64, is_in_brine: Bool, shell: F64, celsius: F64 }

fn ModelCan.middle(self) -> F64 { min(@width, @length) / 2.0 }

fn starting_cans(plant: Plant) -> List<ModelCan> {
  plant.frames.map(frame => {
    size = plant.cans[frame.can]
    var can = ModelCan {
      width: F64(size.width_mm) / 1000.0,
      length: F64(size.length_mm) / 1000.0,
      depth: F64(size.depth_mm) / 1000.0,
      is_in_brine: frame.holds != :empty,
      shell: 0.0,
      celsius: if frame.holds == :water { plant.tank.water_c } else { 0.0 },
    }

    if frame.holds == :solid { can.shell = can.middle() }
    if frame.holds is :ice_mm(mm) { can.shell = min(F64(mm) / 1000.0, can.middle()) }
    can
  })
}

// Returns the joules that the can gives to the brine in one step.
fn ModelCan.step(edit self, brine_c: F64, wall: F64) -> F64 {
  is_ice = @shell >= @middle() and (@celsius < 0.0 or brine_c < 0.0)
  is_water = @shell <= 0.0 and (@celsius > 0.0 or brine_c > 0.0)
  outer = 2.0 * (@width + @length)
  inner = outer - 8.0 * if is_ice { @shell / 3.0 } else { @shell }
  resistance = (1.0 / (wall * outer) + (outer / inner).ln() / (8.0 * 2.22)) / @depth
  if not is_ice and not is_water { @celsius = 0.0 }
  joules = (@celsius - brine_c) / resistance * step_seconds
  kg = 1000.0 * @width * @length * @depth
  if is_ice or is_water {
    @celsius -= joules / (kg * if is_ice { 2050.0 } else { 4186.0 })
  } else {
    @shell += joules / (334_000.0 * 1000.0 * inner * @depth)
  }

  joules
}

pub fn check_freezing(house: House) {
  check_freezing_in(house.plant, house, house.tank.kwh())
  if house.bad_tank is some(bad) { check_freezing_in(on_bad_day(house.plant), house, bad.kwh()) }
}

// The two models take different steps, so they may differ by half a millimetre of ice, and by 1% of
// the electricity plus a minute's worth.
fn check_freezing_in(plant: Plant, house: House, planned_kwh: F64) {
  tank = plant.tank
  brine_j_per_c = tank.brine_litres * 3900.0
  capacity = plant.compressor.cooling_kw * 1000.0 * step_seconds
  var cans = starting_cans(plant), brine_c: F64 = tank.start_c, kwh = 0.0
  for minute in plant.start..house.now {
    for job in house.jobs {
      edit can = cans[job.frame]
      if job.task is :refill and job.span.end == minute {
        expect not can.is_in_brine
        can = ModelCan { ..can, is_in_brine: true, shell: 0.0, celsius: tank.water_c }
      } else if job.task is not :refill and job.span.start == minute {
        expect can.is_in_brine and can.shell > can.middle() - 0.0005
        can.is_in_brine = false
      } else if job.task is not :refill and 0 < job.span.start - minute <= spare_minutes(plant) {
        expect can.is_in_brine and can.shell > can.middle() - 0.0005
      }
    }

    has_power = not is_dark(plant, minute)
    wall = if has_power { tank.stirred_w_per_m2_c } else { tank.still_w_per_m2_c }
    for _ in 0..6 {
      var joules = tank.leak_w_per_c * (tank.air_c - brine_c) * step_seconds
      for id, frame in plant.frames {
        if cans[id].is_in_brine { joules += cans[id].step(brine_c, wall) * F64(frame.cans) }
      }

      if has_power {
        joules += tank.agitator_kw * 1000.0 * step_seconds
        wanted = (brine_c - tank.setpoint_c) * brine_j_per_c + joules
        share = if capacity > 0.0 { (wanted / capacity).clamp(0.0, 1.0) } else { 0.0 }
        joules -= share * capacity
        kwh += (tank.agitator_kw + share * plant.compressor.electric_kw) * step_seconds / 3600.0
      }

      brine_c += joules / brine_j_per_c
    }
  }

  expect (planned_kwh - kwh).abs() <= 0.01 * kwh + plant.compressor.electric_kw / 60.0
}

// Does the jobs again in a tank of the program's own, since the second model isn't exact to the
// minute. Returns how long each harvest's frame had been solid.
fn solid_times(plant: Plant, house: House) -> List<Int> {
  var tank = Tank(plant, plant.expected_day()), times = List<Int>()
  var last_unfrozen = List.filled(plant.frames.size, plant.start - 1)
  for minute in plant.start..house.now {
    for job in house.jobs {
      if job.task is :refill {
        if job.span.end == minute { tank.lower_filled(job.frame) }
      } else if job.span.start == minute {
        expect tank.is_solid(job.frame)
        unfrozen = last_unfrozen[job.frame]
        times.push(minute - unfrozen - 1)
        expect unfrozen < plant.start or minute - unfrozen > spare_minutes(plant)
        _ = tank.lift(job.frame)
      }
    }

    for id in 0..plant.frames.size {
      if not tank.is_solid(id) { last_unfrozen[id] = minute }
    }

    tank.run_minute(not is_dark(plant, minute))
  }

  times
}

fn check_spare_minutes(house: House) {
  spares = house.jobs.filter_map(job => if job.task is :harvest(lifted) {
    lifted.bad_day?.spare
  } else {
    none
  })

  expect spares.map(spare => spare.expected_day) == solid_times(house.plant, house)
  expect spares.map(spare => spare.bad_day) == solid_times(on_bad_day(house.plant), house)
}
