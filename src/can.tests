fn can_of(width_mm: Millimetres, length_mm: Millimetres) -> Can {
  Can { name: "test", width_mm, length_mm, depth_mm: 1000 }
}

fn Can.minutes_from_water(self, water_c: F64, brine_c: F64) -> Int {
  @minutes_to_freeze(@heat_when_filled(water_c), brine_c, 120.0)
}

expect (can_of(100, 250).kg() - 25.0).abs() < 1e-9
expect (can_of(100, 250).temperature(can_of(100, 250).heat_when_filled(28.0)) - 28.0).abs() < 1e-9

test "a can is solid only once the shells meet across its narrow side" (
  can: Can,
  shell_mm: Millimetres,
) {
  expect is_solid(can.heat_with_shell(shell_mm))
    == (2 * shell_mm >= min(can.width_mm, can.length_mm))
}

test "the front moves inward, and thicker ice passes less heat" {
  can = can_of(200, each(200, 400))
  for shell_mm in 1..99 {
    heat = can.heat_with_shell(shell_mm)
    expect (can.front_m(heat) - (can.perimeter_m() - 0.008 * F64(shell_mm))).abs() < 1e-9
    expect can.conductance(can.heat_with_shell(shell_mm + 1), 120.0) < can.conductance(heat, 120.0)
  }
}

test "a long, thin can freezes within 3% of Plank's equation for a slab" {
  seconds = 1000.0 * 334_000.0 / 10.0 * (0.1 / (2.0 * 120.0) + 0.1 * 0.1 / (8.0 * 2.22))
  minutes = can_of(100, 5000).minutes_from_water(0.0, -10.0)
  expect (F64(minutes) * 60.0 / seconds - 1.0).abs() < 0.03
}

test "usual cans freeze within 10% of the rule of thumb for can ice" {
  width_mm = each(150, 190, 280)
  brine_c = each(-8.0, -10.0, -12.0)
  width = F64(width_mm) / 1000.0
  hours = 4540.0 * width * (width + 0.026) / -brine_c
  minutes = can_of(width_mm, 2 * width_mm).minutes_from_water(20.0, brine_c)
  expect (F64(minutes) / 60.0 / hours - 1.0).abs() < 0.1
}

test "a square can, whose core shrinks to a point, freezes sooner than a longer one" {
  expect can_of(200, 200).minutes_from_water(28.0, -10.0)
    < can_of(200, 300).minutes_from_water(28.0, -10.0)
}

// The tank's claims take a can's conductance and temperature as given.
test "heat only flows from warm to cold, and a can never overshoots the brine" (
  can: Can,
  percent_liquid: i8,
  brine: i8,
) {
  heat = can.latent_heat() * F64(percent_liquid) / 100.0
  (was_c, brine_c) = (can.temperature(heat), F64(brine))
  conductance = can.conductance(heat, each(10.0, 120.0, 1e6))
  now_c = can.temperature(heat - conductance * (was_c - brine_c))
  expect conductance > 0.0
  expect min(was_c, brine_c) - 1e-9 <= now_c <= max(was_c, brine_c) + 1e-9
}
