import ./samples { Sketch, plant_with }

fn minutes_until_first_is_solid(plant: Plant) -> Int {
  var tank = Tank(plant, plant.expected_day()), minutes = 0
  while not tank.is_solid(0) {
    tank.run_minute(true)
    minutes += 1
  }

  minutes
}

test "each warm frame slows the others" {
  alone = minutes_until_first_is_solid(plant_with([:ice_mm(40), :empty, :empty]))
  beside_one = minutes_until_first_is_solid(plant_with([:ice_mm(40), :water, :empty]))
  beside_two = minutes_until_first_is_solid(plant_with([:ice_mm(40), :water, :water]))
  expect alone + 30 < beside_one and beside_one + 30 < beside_two
}

test "an ample compressor holds the setpoint, so a can freezes as in steady brine" {
  var ample = plant_with([:water, :water])
  ample.compressor.cooling_kw = 1000.0
  fresh = ample.cans[0].heat_when_filled(28.0)
  expect minutes_until_first_is_solid(ample) == ample.cans[0].minutes_to_freeze(fresh, -12.0, 120.0)
}

test "a can's wall passes heat at the plant's own rate, with the power on and off" {
  (has_power, wall) = each((true, 200.0), (false, 35.0))
  var made = plant_with([:water])
  made.tank.stirred_w_per_m2_c = 200.0
  made.tank.still_w_per_m2_c = 35.0
  made.tank.water_c = 19.0
  var tank = Tank(made, made.expected_day())
  tank.run_minute(has_power)

  // There's no ice yet, and the four sides are 0.8 m around and 0.667 m deep.
  lost = made.cans[0].heat_when_filled(19.0) - tank.lift(0)
  expect (lost - wall * 0.8 * 0.667 * (19.0 - tank.brine_c) * 60.0).abs() < 0.01
}

test "an idle tank pays only for its leak and its agitator" {
  idle = plant_with([])
  var tank = Tank(idle, idle.expected_day())
  for _ in 0..600 { tank.run_minute(true) }

  // 30 W for each of 42 degrees, plus 0.75 kW, is 2.01 kW of heat, at 2 kW of cold for each kW.
  expect (tank.compressor_kwh() - 10.05).abs() < 1e-6
  expect (tank.kwh() - 17.55).abs() < 1e-6
}

test "a long power cut uses no electricity, and thaws solid blocks" {
  dark = plant_with([:solid])
  var tank = Tank(dark, dark.expected_day())
  for _ in 0..48 * 60 { tank.run_minute(false) }
  expect tank.kwh() == 0.0 and tank.brine_c > 0.0 and not tank.is_solid(0)
}

fn Tank.total_joules(self) -> F64 {
  var total = @brine_c * @plant.tank.brine_litres * 3900.0
  for id, held in @heats {
    if held is some(heat) { total += heat * F64(@plant.frames[id].cans) }
  }

  total
}

test "every joule is accounted for, and the compressor stays within its capacity" (
  sketch: Sketch,
  power_by_hour: [Bool; 8],
) {
  made = sketch.to_plant()
  var tank = Tank(made, made.expected_day())
  for minute in 0..8 * 60 {
    has_power = power_by_hour[minute / 60]
    (joules_before, ran_before) = (tank.total_joules(), tank.compressor_minutes)
    tank.run_minute(has_power)

    ran = tank.compressor_minutes - ran_before
    expect 0.0 <= ran <= if has_power { 1.0 + 1e-9 } else { 0.0 }
    agitator_watts = if has_power { 750.0 } else { 0.0 }
    watts =
      30.0 * (30.0 - tank.brine_c) + agitator_watts - ran * made.compressor.cooling_kw * 1000.0
    expect (tank.total_joules() - joules_before - watts * 60.0).abs() < 0.01
    expect -12.000_001 < tank.brine_c
  }
}

test "a refill's heat ends up in the brine, when it has nowhere else to go" {
  var sealed = plant_with([:empty])
  sealed.tank.leak_w_per_c = 0.0
  sealed.tank.brine_litres = 10_000.0
  sealed.tank.water_c = each(0.0, 19.0, 60.0)
  sealed.frames[0].can = 1
  var tank = Tank(sealed, sealed.expected_day())
  for _ in 0..3 {
    before_c = tank.brine_c
    tank.lower_filled(0)
    expect not tank.is_solid(0)
    for _ in 0..24 * 60 { tank.run_minute(false) }

    // Ten 6 kg cans cool to 0 °C, freeze, and cool to the brine's temperature.
    given = 60.0 * (4186.0 * sealed.tank.water_c + 334_000.0 - 2050.0 * tank.brine_c)
    expect ((tank.brine_c - before_c) * 10_000.0 * 3900.0 - given).abs() < 1.0
    _ = tank.lift(0)
  }
}

test "a tank runs as it would in a plant that had its day's water and compressor" {
  made = plant_with([:water, :empty])
  var other = copy made
  other.tank.water_c = 35.0
  other.compressor.cooling_kw = 4.0
  var tank = Tank(made, other.expected_day()), twin = Tank(other, other.expected_day())
  tank.lower_filled(1)
  twin.lower_filled(1)
  for _ in 0..60 {
    tank.run_minute(true)
    twin.run_minute(true)
  }

  expect tank.heats == twin.heats and tank.brine_c == twin.brine_c and tank.kwh() == twin.kwh()
}
