// The brine tank, through which every frame affects the others.
import ./can { Can, Joules, is_solid, seconds_per_minute }
import ./plant { Contents, FrameId, Plant }

// For a salt brine of about 20%.
const brine_j_per_litre_c = 3900.0

const joules_per_kw_minute = 60_000.0

pub type Tank {
  pub readonly plant: read Plant,
  // For each frame, the heat of one of its cans, or none while the frame is empty and out of the
  // brine. A frame's cans are filled together, so they stay alike.
  pub readonly heats: List<Joules?>,
  pub readonly brine_c: F64,
  pub readonly warmest_brine_c: F64,
  pub readonly compressor_minutes: F64 = 0.0,
  powered_minutes: Int = 0,
  // Working space for `run_minute`, which would otherwise allocate on each call.
  conductances: List<F64>,
}
  claim @heats.size == @plant.frames.size

fn starting_heat(size: Can, contents: Contents, water_c: F64) -> Joules? {
  match contents {
    :empty => none
    :water => size.heat_when_filled(water_c)
    :ice_mm(shell_mm) => size.heat_with_shell(shell_mm)
    :solid => 0.0
  }
}

spec fn starts_solid(size: Can, contents: Contents) -> Bool {
  match contents {
    :empty | :water => false
    :ice_mm(shell_mm) => 2 * shell_mm >= min(size.width_mm, size.length_mm)
    :solid => true
  }
}

pub fn Tank.new(plant: Plant) -> Tank {
  // A frame begins empty, or solid, only if the plant says so.
  claim every id, frame in plant.frames { (result.heats[id] is none) == (frame.holds is :empty) }
  claim every id, frame in plant.frames {
    if result.heats[id] is some(heat) and plant.cans.get(frame.can) is some(size) {
      (heat <= 0.0) == starts_solid(size, frame.holds)
    }
  }

  Tank {
    plant,
    heats: plant.frames.map(
      frame => starting_heat(plant.cans[frame.can], frame.holds, plant.tank.water_c)
    ),
    brine_c: plant.tank.start_c,
    warmest_brine_c: plant.tank.start_c,
    conductances: List.filled(plant.frames.size, 0.0),
  }
}

pub fn Tank.is_empty(self, frame: FrameId) -> Bool { @heats[frame] is none }

pub fn Tank.is_solid(self, frame: FrameId) -> Bool {
  @heats[frame] is some(heat) and is_solid(heat)
}

pub fn Tank.frames_freezing(self) -> Int {
  @heats.count(held => held is some(heat) and not is_solid(heat))
}

// Empties a frame, and returns the heat that each of its cans held.
pub fn Tank.lift(edit self, frame: FrameId) -> Joules {
  proved require frame < @heats.size and @heats[frame] is not none

  claim (old @heats)[frame] is some(heat) and identical(result, heat)
  claim identical(self, Tank { ..old self, heats: @heats })
  claim identical(@heats, (old @heats).with_item_at(frame, none))

  @heats[frame].take() else panic("only a frame that's in the brine is lifted")
}

// The frame's cans are full of water at the temperature of the supply.
pub spec fn Tank.is_freshly_filled(self, frame: FrameId) -> Bool {
  frame < @heats.size
    and @heats[frame] is some(heat)
    and @plant.cans.get(@plant.frames[frame].can) is some(size)
    and heat == size.heat_when_filled(@plant.tank.water_c)
    and heat > 0.0
}

pub fn Tank.lower_filled(edit self, frame: FrameId) {
  claim @is_freshly_filled(frame)
  claim identical(self, Tank { ..old self, heats: @heats })
  claim identical(@heats, (old @heats).with_item_at(frame, @heats[frame]))

  @heats[frame] = @plant.cans[@plant.frames[frame].can].heat_when_filled(@plant.tank.water_c)
}

pub spec fn Tank.has_same_frames_as(self, other: Tank) -> Bool {
  @heats.size == other.heats.size
    and every id in 0..@heats.size { (@heats[id] is none) == (other.heats[id] is none) }
}

// Moves a minute's heat between the cans, the air, the brine and the compressor. Each flow uses the
// brine's temperature at the end of the minute, which keeps even a very small tank from
// oscillating.
pub fn Tank.run_minute(edit self, has_power: Bool) {
  claim @has_same_frames_as(old self)

  tank = @plant.tank
  wall = if has_power { tank.stirred_w_per_m2_c } else { tank.still_w_per_m2_c }

  // The brine ends at a weighted mean of its own temperature, the air's and each can's.
  brine_weight = tank.brine_litres * brine_j_per_litre_c
  air_weight = tank.leak_w_per_c * seconds_per_minute
  var weight = brine_weight + air_weight
  var joules = brine_weight * @brine_c + air_weight * tank.air_c
  for id, frame in @plant.frames {
    heat = @heats[id] else continue
    size = @plant.cans[frame.can]
    @conductances[id] = size.conductance(heat, wall)
    frame_weight = @conductances[id] * F64(frame.cans)
    weight += frame_weight
    joules += frame_weight * size.temperature(heat)
  }

  if has_power {
    @powered_minutes += 1
    joules += tank.agitator_kw * joules_per_kw_minute

    // The thermostat runs the compressor for as much of the minute as the setpoint calls for.
    capacity = @plant.compressor.cooling_kw * joules_per_kw_minute
    removed = min(joules - weight * tank.setpoint_c, capacity)
    if removed > 0.0 {
      joules -= removed
      @compressor_minutes += removed / capacity
    }
  }

  @brine_c = joules / weight
  @warmest_brine_c = max(@warmest_brine_c, @brine_c)
  for id, frame in @plant.frames {
    heat = @heats[id] else continue
    @heats[id] = heat - @conductances[id] * (@plant.cans[frame.can].temperature(heat) - @brine_c)
  }
}

pub fn Tank.compressor_kwh(self) -> F64 {
  @compressor_minutes / 60.0 * @plant.compressor.electric_kw
}

pub fn Tank.agitator_kwh(self) -> F64 { F64(@powered_minutes) / 60.0 * @plant.tank.agitator_kw }

pub fn Tank.kwh(self) -> F64 { @compressor_kwh() + @agitator_kwh() }
