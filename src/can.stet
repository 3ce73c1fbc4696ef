// How water freezes in one can.
//
// A can's whole state is its heat in joules, counted from solid ice at 0 °C. As the heat falls, the
// water cools to 0 °C, then a shell of ice grows inward from the four walls, and at last the solid
// block cools toward the brine.

const water_j_per_kg_c = 4186.0
const ice_j_per_kg_c = 2050.0
const latent_j_per_kg = 334_000.0
const ice_w_per_m_c = 2.22

pub const seconds_per_minute = 60.0

pub type Joules = F64
pub type Millimetres = Int where 1 <= it <= 5000

// A size of can, measured inside. The depth is that of the water.
pub data Can { name: Text, width_mm: Millimetres, length_mm: Millimetres, depth_mm: Millimetres }

// Whether a can with this much heat has no liquid left in it.
pub fn is_solid(heat: Joules) -> Bool { heat <= 0.0 }

fn metres(millimetres: Int) -> F64 { F64(millimetres) * 0.001 }

pub fn Can.milligrams(self) -> Int { @width_mm * @length_mm * @depth_mm }

pub fn Can.kg(self) -> F64 { F64(@milligrams()) * 0.000_001 }

// The shells from opposite walls meet when they're this thick.
fn Can.solid_shell_m(self) -> F64 { metres(min(@width_mm, @length_mm)) / 2.0 }

fn Can.perimeter_m(self) -> F64 { 2.0 * metres(@width_mm + @length_mm) }

fn Can.latent_heat(self) -> Joules { @kg() * latent_j_per_kg }

pub fn Can.heat_when_filled(self, water_c: F64) -> Joules {
  // Fresh water never counts as ice, even at 0 °C.
  claim if 0.0 <= water_c <= 100.0 { result > 0.0 }

  @latent_heat() + @kg() * water_j_per_kg_c * water_c
}

// The heat left when the ice on each wall is this thick.
pub fn Can.heat_with_shell(self, shell_mm: Millimetres) -> Joules {
  // There's a liquid core until the shells meet across the can's narrow side.
  claim (result <= 0.0) == (2 * shell_mm >= min(@width_mm, @length_mm))

  core_width = @width_mm - 2 * shell_mm
  core_length = @length_mm - 2 * shell_mm
  if core_width <= 0 or core_length <= 0 { return 0.0 }
  @latent_heat() * F64(core_width * core_length) / F64(@width_mm * @length_mm)
}

pub fn Can.temperature(self, heat: Joules) -> F64 {
  if is_solid(heat) {
    heat / (@kg() * ice_j_per_kg_c)
  } else if heat <= @latent_heat() {
    0.0
  } else {
    (heat - @latent_heat()) / (@kg() * water_j_per_kg_c)
  }
}

// The length of the line, seen from above, from which heat has to cross ice to reach the walls.
fn Can.front_m(self, heat: Joules) -> F64 {
  if heat >= @latent_heat() { return @perimeter_m() }

  // A solid block cools as if its heat were a third of the way to its middle.
  if is_solid(heat) { return @perimeter_m() - 8.0 * @solid_shell_m() / 3.0 }

  // The core's sides differ by as much as the can's do, so its area gives its perimeter.
  core_area = metres(@width_mm) * metres(@length_mm) * heat / @latent_heat()
  difference = metres(@length_mm - @width_mm)
  2.0 * (difference * difference + 4.0 * core_area).sqrt()
}

// The joules that the can gives up in a minute for each degree that it's warmer than the brine.
// They cross the shell and then the wall, so freezing slows as the shell thickens.
pub fn Can.conductance(self, heat: Joules, wall_w_per_m2_c: F64) -> F64 {
  wall_resistance = 1.0 / (wall_w_per_m2_c * @perimeter_m())
  shell_resistance = (@perimeter_m() / @front_m(heat)).ln() / (8.0 * ice_w_per_m_c)
  per_minute = seconds_per_minute * metres(@depth_mm) / (wall_resistance + shell_resistance)

  // A tiny can reaches the brine's temperature within the minute, and mustn't go past it.
  min(per_minute, @kg() * ice_j_per_kg_c)
}

// How long a can takes to freeze solid in brine that stays at one temperature, or `limit` if it
// takes longer than that.
pub fn Can.minutes_to_freeze(
  self,
  from_heat: Joules,
  brine_c: F64,
  wall_w_per_m2_c: F64,
  limit: Int = Int.max_value(),
) -> Int {
  require brine_c < 0.0

  var heat = from_heat, minutes = 0
  while not is_solid(heat) and minutes < limit {
    heat -= @conductance(heat, wall_w_per_m2_c) * (@temperature(heat) - brine_c)
    minutes += 1
  }

  minutes
}
