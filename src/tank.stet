// The brine tank, through which every frame affects the others.
import ./can { Can, Joules, is_solid, seconds_per_minute }
import ./compressor { Cooling, joules_per_kw_minute }
import ./plant { Contents, Day, FrameId, Plant }

// For a salt brine of about 20%.
const brine_j_per_litre_c = 3900.0

// A float counts whole minutes exactly for far longer than this, which is two million years.
const exact_minutes = 1 << 40

pub type Tank {
  pub readonly plant: read Plant,
  pub readonly day: Day,
  // For each frame, the heat of one of its cans, or none while the frame is empty and out of the
  // brine. A frame's cans are filled together, so they stay alike.
  pub readonly heats: List<Joules?>,
  pub readonly brine_c: F64,
  pub readonly warmest_brine_c: F64,
  pub readonly compressor_minutes: F64 = 0.0,
  powered_minutes: Int = 0,
  // Whether there was power, for each minute that the tank has run.
  pub readonly power_history: ProofOnly<List<Bool>> = proof_only([]),
  // The heats that each of those minutes began with.
  pub readonly heat_history: ProofOnly<List<List<Joules?>>> = proof_only([]),
  // For each frame, how many minutes in a row it has begun solid, up to the last that was run. Only
  // a plan with a bad day needs this, so no other spends time on counting it.
  pub readonly solid_minutes: List<Size>,
  // Working space for `run_minute`, which would otherwise allocate on each call.
  conductances: List<F64>,
}
  claim @heats.size == @plant.frames.size
  claim every method { identical(@day, old @day) }
  claim @solid_minutes.size == @heats.size and @heat_history.size == @power_history.size
  claim every method except [run_minute] { identical(@heat_history, old @heat_history) }
  // The counts are exact.
  claim if @plant.bad_day is not none {
    every id, minutes in @solid_minutes {
      is_solid_run(@heat_history, id, @heat_history.size, minutes)
    }
  }
  // The compressor never runs for longer than the power has been on.
  claim @powered_minutes == @power_history.count(had_power => had_power)
  claim if @powered_minutes <= exact_minutes { 0.0 <= @compressor_minutes <= F64(@powered_minutes) }
  // The brine's temperature changes only as a minute is run.
  claim every method except [run_minute] { identical(@brine_c, old @brine_c) }
  // So does a can's heat, unless it's emptied or filled.
  claim every method except [run_minute, cool_cans, lift, lower_filled] {
    identical(@heats, old @heats)
  }

// The frame was in the brine, with no liquid in it, `elapsed` minutes after the start.
spec fn was_solid(history: [List<Joules?>], frame: Int, elapsed: Int) -> Bool {
  history.get(elapsed) is some(heats) and heats.get(frame) is some(some(heat)) and heat <= 0.0
}

spec fn stayed_solid(history: [List<Joules?>], frame: Int, from: Int, until: Int) -> Bool {
  every elapsed in from..until { was_solid(history, frame, elapsed) }
}

// The frame was solid for exactly `minutes` in a row before `until`.
pub spec fn is_solid_run(history: [List<Joules?>], frame: Int, until: Int, minutes: Int) -> Bool {
  0 <= minutes <= until <= history.size
    and not was_solid(history, frame, until - minutes - 1)
    and stayed_solid(history, frame, until - minutes, until)
}

fn starting_heat(size: Can, contents: Contents, water_c: F64) -> Joules? {
  match contents {
    :empty => none
    :water => size.heat_when_filled(water_c)
    :ice_mm(shell_mm) => size.heat_with_shell(shell_mm)
    :solid => 0.0
  }
}

spec fn starts_solid(size: Can, contents: Contents) -> Bool {
  match contents {
    :empty | :water => false
    :ice_mm(shell_mm) => 2 * shell_mm >= min(size.width_mm, size.length_mm)
    :solid => true
  }
}

pub fn Tank.new(plant: Plant, day: Day) -> Tank {
  claim identical(result.day, day) and result.brine_c == plant.tank.start_c

  // A frame begins empty, or solid, only if the plant says so, and never colder than 0 °C.
  claim every id, frame in plant.frames { (result.heats[id] is none) == (frame.holds is :empty) }
  claim every id, frame in plant.frames {
    if result.heats[id] is some(heat) and plant.cans.get(frame.can) is some(size) {
      heat >= 0.0 and (heat <= 0.0) == starts_solid(size, frame.holds)
    }
  }

  Tank {
    plant,
    day,
    heats: plant.frames.map(
      frame => starting_heat(plant.cans[frame.can], frame.holds, day.water_c)
    ),
    brine_c: plant.tank.start_c,
    warmest_brine_c: plant.tank.start_c,
    solid_minutes: List.filled(plant.frames.size, 0),
    conductances: List.filled(plant.frames.size, 0.0),
  }
}

pub fn Tank.is_empty(self, frame: FrameId) -> Bool { @heats[frame] is none }

pub fn Tank.is_solid(self, frame: FrameId) -> Bool {
  @heats[frame] is some(heat) and is_solid(heat)
}

// The minutes are counted only in a plan with a bad day.
pub fn Tank.has_been_solid_for(self, frame: FrameId, minutes: Int) -> Bool {
  @is_solid(frame) and @solid_minutes[frame] >= minutes
}

pub fn Tank.frames_freezing(self) -> Int {
  @heats.count(held => held is some(heat) and not is_solid(heat))
}

pub spec fn Tank.may_lift(self, frame: FrameId) -> Bool {
  frame < @heats.size and @heats[frame] is some(heat) and heat <= 0.0
}

// Empties a frame, and returns the heat that each of its cans held.
pub fn Tank.lift(edit self, frame: FrameId) -> Joules {
  proved require frame < @heats.size and @heats[frame] is not none

  claim (old @heats)[frame] is some(heat) and identical(result, heat)
  claim identical(self, Tank { ..old self, heats: @heats })
  claim identical(@heats, (old @heats).with_item_at(frame, none))

  @heats[frame].take() else panic("only a frame that's in the brine is lifted")
}

// The frame's cans are full of water at the temperature of the supply.
pub spec fn Tank.is_freshly_filled(self, frame: FrameId) -> Bool {
  frame < @heats.size
    and @heats[frame] is some(heat)
    and @plant.cans.get(@plant.frames[frame].can) is some(size)
    and heat == size.heat_when_filled(@day.water_c)
    and heat > 0.0
}

pub fn Tank.lower_filled(edit self, frame: FrameId) {
  claim @is_freshly_filled(frame)
  claim identical(self, Tank { ..old self, heats: @heats })
  claim identical(@heats, (old @heats).with_item_at(frame, @heats[frame]))

  @heats[frame] = @plant.cans[@plant.frames[frame].can].heat_when_filled(@day.water_c)
}

pub spec fn Tank.has_same_frames_as(self, other: Tank) -> Bool {
  @heats.size == other.heats.size
    and every id in 0..@heats.size { (@heats[id] is none) == (other.heats[id] is none) }
}

// Its history begins with the whole of `earlier`'s.
pub spec fn Tank.remembers(self, earlier: Tank) -> Bool {
  earlier.heat_history.size <= @heat_history.size and every at in 0..earlier.heat_history.size {
    identical(@heat_history[at], earlier.heat_history[at])
  }
}

// The brine ends a minute at a weighted mean of its own temperature, the air's and each can's.
// `weight` is the sum of the weights, in joules for each degree, and `joules` is the weighted sum.
data Mixture { weight: F64, joules: Joules }

// The mixture of the brine, the air, and every can that's in the brine on the first `frames`
// frames.
spec fn mixture_of(
  plant: Plant,
  brine_c: F64,
  heats: [Joules?],
  wall: F64,
  frames: Int,
) -> Mixture {
  if not (0 < frames <= min(heats.size, plant.frames.size)) {
    brine = plant.tank.brine_litres * brine_j_per_litre_c
    air = plant.tank.leak_w_per_c * seconds_per_minute
    return Mixture { weight: brine + air, joules: brine * brine_c + air * plant.tank.air_c }
  }

  others = mixture_of(plant, brine_c, heats, wall, frames - 1)
  frame = plant.frames[frames - 1]
  heat = heats[frames - 1] else return others
  size = plant.cans.get(frame.can) else return others
  weight = size.conductance(heat, wall) * F64(frame.cans)
  Mixture {
    weight: others.weight + weight,
    joules: others.joules + weight * size.temperature(heat),
  }
}

// Also works out the conductance of each frame that's in the brine.
fn Tank.mix(edit self, wall: F64) -> Mixture {
  claim identical(result, mixture_of(@plant, @brine_c, @heats, wall, @heats.size))
  claim identical(self, Tank { ..old self, conductances: @conductances })
  claim @has_conductances(wall, @heats.size)

  tank = @plant.tank
  brine_weight = tank.brine_litres * brine_j_per_litre_c
  air_weight = tank.leak_w_per_c * seconds_per_minute
  var weight = brine_weight + air_weight
  var joules = brine_weight * @brine_c + air_weight * tank.air_c
  for id, frame in @plant.frames {
    heat = @heats[id] else continue
    size = @plant.cans[frame.can]
    @conductances[id] = size.conductance(heat, wall)
    frame_weight = @conductances[id] * F64(frame.cans)
    weight += frame_weight
    joules += frame_weight * size.temperature(heat)
  }

  Mixture { weight, joules }
}

// The working space is up to date for the first `frames` frames.
spec fn Tank.has_conductances(self, wall: F64, frames: Int) -> Bool {
  every id, frame in @plant.frames {
    if id < frames and @heats[id] is some(heat) and @plant.cans.get(frame.can) is some(size) {
      id < @conductances.size and identical(@conductances[id], size.conductance(heat, wall))
    }
  }
}

// Each can has lost just the heat that flows in a minute to the brine, at its present temperature.
spec fn Tank.has_cooled_from(self, earlier: [Joules?], wall: F64) -> Bool {
  every id, frame in @plant.frames {
    if earlier.get(id) is some(some(was)) and @plant.cans.get(frame.can) is some(size) {
      flow = size.conductance(was, wall) * (size.temperature(was) - @brine_c)
      @heats[id] is some(heat) and identical(heat, was - flow)
    }
  }
}

fn Tank.cool_cans(edit self, wall: ProofOnly<F64>) {
  proved require @has_conductances(wall, @heats.size)

  claim @has_same_frames_as(old self) and @has_cooled_from(old @heats, wall)
  claim identical(self, Tank { ..old self, heats: @heats })

  for id, frame in @plant.frames {
    heat = @heats[id] else continue
    @heats[id] = heat - @conductances[id] * (@plant.cans[frame.can].temperature(heat) - @brine_c)
  }
}

// The brine has mixed with the air and every can, gained the agitator's heat and lost only
// `cooling`, whose running time has been counted.
spec fn Tank.has_mixed_from(self, earlier: Tank, has_power: Bool, cooling: Cooling) -> Bool {
  wall = @plant.tank.wall_w_per_m2_c(has_power)
  mixed = mixture_of(@plant, earlier.brine_c, earlier.heats, wall, earlier.heats.size)
  stirring = if has_power { @plant.tank.agitator_kw * 60_000.0 } else { 0.0 }
  identical(@brine_c, (mixed.joules + stirring - cooling.joules) / mixed.weight)
    and identical(@compressor_minutes, earlier.compressor_minutes + cooling.minutes)
}

fn count_solid_minute(edit solid_minutes: List<Size>, heats: [Joules?]) {
  for id, held in heats {
    solid_minutes[id] = if held is some(heat) and is_solid(heat) {
      solid_minutes[id] + 1
    } else {
      0
    }
  }
}

// Rounding can't carry a sum of shares of minutes past the number of those minutes.
proof fn share_fits(total: F64, share: F64, minutes: Size) {
  require minutes <= exact_minutes, 0.0 <= total <= F64(minutes), 0.0 <= share <= 1.0

  claim 0.0 <= total + share <= F64(minutes + 1)

  prove 0.0 <= total + share <= F64(minutes) + 1.0
}

// Moves a minute's heat between the cans, the air, the brine and the compressor. Each flow uses the
// brine's temperature at the end of the minute, which keeps even a very small tank from
// oscillating.
pub fn Tank.run_minute(edit self, has_power: Bool) {
  claim @has_same_frames_as(old self)
  claim @power_history == old @power_history + [has_power]
  claim identical(@heat_history, old @heat_history + [old @heats])

  // Cold is never free. That the flows balance, to within rounding, is only tested.
  claim @has_cooled_from(old @heats, @plant.tank.wall_w_per_m2_c(has_power))
  claim any cooling: Cooling {
    cooling.is_possible(@day.compressor, has_power)
      and @has_mixed_from(old self, has_power, cooling)
  }

  tank = @plant.tank
  wall = tank.wall_w_per_m2_c(has_power)
  mixed = @mix(wall)
  stirring = if has_power { tank.agitator_kw * joules_per_kw_minute } else { 0.0 }
  joules = mixed.joules + stirring
  excess = joules - mixed.weight * tank.setpoint_c
  cooling = compressor.run_minute(@day.compressor, has_power, excess)
  prove if @powered_minutes <= exact_minutes {
    0.0 <= @compressor_minutes + cooling.minutes <= F64(@powered_minutes + 1)
  } by {
    share_fits(@compressor_minutes, cooling.minutes, @powered_minutes)
  }

  @compressor_minutes += cooling.minutes
  if has_power { @powered_minutes += 1 }
  @power_history = proof_only(@power_history + [has_power])
  @heat_history = proof_only(@heat_history + [@heats])
  if @plant.bad_day is not none { count_solid_minute(edit @solid_minutes, @heats) }
  @brine_c = (joules - cooling.joules) / mixed.weight
  @warmest_brine_c = max(@warmest_brine_c, @brine_c)
  @cool_cans(proof_only(wall))
}

pub fn Tank.compressor_kwh(self) -> F64 { @compressor_minutes / 60.0 * @day.compressor.electric_kw }

pub fn Tank.agitator_kwh(self) -> F64 { F64(@powered_minutes) / 60.0 * @plant.tank.agitator_kw }

pub fn Tank.kwh(self) -> F64 { @compressor_kwh() + @agitator_kwh() }
