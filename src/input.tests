const sample_bytes: [u8] = embed "../examples/small.json"

// No field here has its default value, and no list is in order of time.
const every_field: [u8] = embed "../test/every_field.json"

fn sample_with(from: Str, to: Str) -> Text { sample_bytes.utf8_lossy().replace(from, to) }

fn refusal(from: Str, to: Str) -> Text {
  _ = parse(sample_with(from, to)) catch e { return e.message }
  "accepted"
}

test "reads every part, and sorts the orders by departure" {
  parsed = parse(sample_bytes)
  expect parsed.cans.map(size => size.width_mm) == [150]
  expect parsed.frames.map(frame => frame.holds) == [:ice_mm(55), :empty, :empty]
  expect parsed.stock == [Stock { can: 0, blocks: 4, harvested: parsed.start - 120 }]
  expect parsed.power_cuts == [Span { start: parsed.start + 720, end: parsed.start + 960 }]
  expect parsed.orders.map(order => (order.departs - parsed.start, order.blocks))
    == [(180, 6), (660, 8), (1380, 10)]
  expect parsed.hoist == HoistSpec { harvest_minutes: 10, refill_minutes: 10, needs_power: true }
}

test "every field of the file reaches the plant" {
  parsed = parse(every_field)
  start = parsed.start
  expect clock.date_and_time(start) == "2027-01-08 06:00"
  expect parsed.tank == TankSpec {
    brine_litres: 3000.0,
    start_c: -10.0,
    setpoint_c: -12.0,
    water_c: 24.0,
    air_c: 33.0,
    leak_w_per_c: 41.0,
    agitator_kw: 1.5,
    stirred_w_per_m2_c: 130.0,
    still_w_per_m2_c: 55.0,
  }

  expect parsed.compressor == CompressorSpec { cooling_kw: 4.0, electric_kw: 2.5 }
  expect parsed.hoist == HoistSpec { harvest_minutes: 15, refill_minutes: 7, needs_power: false }
  expect parsed.store == StoreSpec { keeps_hours: 5 }
  expect parsed.cans == [
    Can { name: "25kg", width_mm: 100, length_mm: 250, depth_mm: 1000 },
    Can { name: "48kg", width_mm: 200, length_mm: 300, depth_mm: 800 },
  ]
  expect parsed.frames == [
    Frame { name: "A", can: 0, cans: 3, holds: :water },
    Frame { name: "B", can: 1, cans: 9, holds: :solid },
    Frame { name: "C", can: 1, cans: 2, holds: :ice_mm(20) },
    Frame { name: "D", can: 0, cans: 4, holds: :empty },
  ]
  expect parsed.power_cuts.map(cut => (cut.start - start, cut.end - start))
    == [(60, 180), (-60, 120)]
}

test "opening stock is sorted oldest first" {
  parsed = parse(every_field)
  expect parsed.stock.map(lot => (lot.harvested - parsed.start, lot.can, lot.blocks))
    == [(-270, 1, 2), (-240, 0, 4), (0, 0, 5)]
}

test "boats that leave in the same minute stay in the file's order" {
  parsed = parse(every_field)
  start = parsed.start
  expect parsed.orders == [
    Order { boat: "Adom Wo Wim", departs: start, can: 0, blocks: 3 },
    Order { boat: "Onyame Ye", departs: start + 120, can: 1, blocks: 6 },
    Order { boat: "Psalm 23", departs: start + 240, can: 0, blocks: 4 },
    Order { boat: "Abotare", departs: start + 240, can: 0, blocks: 7 },
    Order { boat: "Still Ekow", departs: start + 240, can: 0, blocks: 2 },
  ]
}

test "a field that's left out has the value that README.md gives" {
  parsed = parse(sample_bytes)
  tank = parsed.tank
  expect (tank.water_c, tank.air_c, tank.leak_w_per_c, tank.agitator_kw) == (28.0, 30.0, 30.0, 0.75)
  expect (tank.stirred_w_per_m2_c, tank.still_w_per_m2_c) == (120.0, 60.0)
  expect parsed.store.keeps_hours == 12
}

test "refuses values that no plant could have" {
  expect refusal(`"setpoint_c": -12`, `"setpoint_c": 12`)
    == `line 3: "tank.setpoint_c": must be -50 to -1`
  expect refusal(`"cooling_kw": 8`, `"cooling_kw": "NaN"`)
    == `line 4: "compressor.cooling_kw": must be 0 to 1000000`
  expect refusal(`"width_mm": 150`, `"width_mm": 0`)
    == `line 5: "cans[0].width_mm": must be 1 to 5000`
}

test "refuses a misspelled field in place of using its default" {
  expect refusal("power_cuts", "powercuts")
    == "line 12: powercuts isn't allowed here. Did you mean power_cuts?"
}

test "refuses parts that disagree" {
  expect refusal(`"name": "B"`, `"name": "A"`) == `two frames are named "A"`
  expect parse(every_field.replace("48kg", "25kg")) fails Invalid {
    message: `two cans are named "25kg"`,
  }

  expect refusal(`"name": "25kg"`, `"name": "small"`) == `no can is named "25kg"`
  expect refusal("08 22:00", "08 18:00") == `line 12: "power_cuts[0]": must end after it begins`
  expect refusal("08 09:00", "08 05:59")
    == `"Sea Never Dry" departs at 2027-01-08 05:59, before the start`
  expect refusal("08 04:00", "08 06:01")
    == "stock is harvested at 2027-01-08 06:01, after the start"
}

test "refuses a stirred wall rate that's been lowered past the default for still brine" {
  expect refusal(`"start_c"`, `"stirred_w_per_m2_c": 30, "start_c"`)
    == `line 3: "tank": still_w_per_m2_c (60 if left out) can't be above stirred_w_per_m2_c`
  expect refusal(`"start_c"`, `"stirred_w_per_m2_c": 30, "still_w_per_m2_c": 30, "start_c"`)
    == "accepted"
}

test "refuses ice that's too thick for its can, in place of calling it solid" {
  expect refusal(`"ice_mm": 55`, each(`"ice_mm": 76`, `"ice_mm": 110`, `"ice_mm": 550`))
    == `frame "A" has room for only 75 mm of ice on each wall`
  expect refusal(`"ice_mm": 55`, `"ice_mm": 75`) == "accepted"
}

test "ice is accepted only if it fits its can, to the nearest millimetre" {
  (width, length, shell) = (each(1..=8), each(1..=8), each(1..=6))
  source = sample_with(`"ice_mm": 55`, "\"ice_mm\": {shell}")
    .replace("150", "{width}")
    .replace("250", "{length}")
  var is_accepted = true
  _ = parse(source) catch _ { is_accepted = false }
  expect is_accepted == (2 * shell <= width + 1 and 2 * shell <= length + 1)
}

test "a stray space doesn't make a second frame A" {
  expect refusal(`"name": "B"`, `"name": "A "`) == `two frames are named "A"`
}

test "refuses a mistyped year" {
  year = each(2028, 3027)
  expect refusal("2027-01-09", "{year}-01-09")
    == "\"Nyame Bekyere\" departs at {year}-01-09 05:00, over 180 days after 2027-01-08 17:00"
  expect refusal(`2027-01-08 0`, `2026-01-08 0`)
    == `"Adom Wo Wim" departs at 2027-01-08 17:00, over 180 days after 2026-01-08 09:00`
  expect refusal("2027-01-09 05:00", "2027-07-07 17:00") == "accepted"
  expect refusal("2027-01-09 05:00", "2027-07-07 17:01") != "accepted"
}

// Each spelling is JSON, and those with the same number look the same in a printed table.
const spellings: List<(Int, Text)> = [
  (1, `"R 1"`),
  (1, `" R 1 "`),
  (1, `"R  1"`),
  (1, `"R\u00a01"`),
  (1, `"R 1\u200b"`),
  (1, `"\u200eR 1"`),
  (2, `"R1"`),
  (3, `"r1"`),
  (4, `"\u00e9"`),
  (4, `"e\u0301"`),
  (5, `"e"`),
  (6, `"ɛ"`),
  (7, `"X\u0001"`),
  (7, `"X\u0002"`),
]

test "two frames, or two cans, are refused just when their names look the same" {
  (first, second) = (each(spellings), each(spellings))
  (one, other) = each((`"A"`, `"B"`), (`"25kg"`, `"48kg"`))
  var is_accepted = true
  _ = parse(every_field.replace(one, first.1).replace(other, second.1)) catch e {
    expect e.message.contains(" are named ")
    is_accepted = false
  }

  expect is_accepted == (first.0 != second.0)
}

fn with_bad_day(bad_day: Str) -> Text { "\"bad_day\": {bad_day}, \"orders\"" }

fn bad_day_refusal(bad_day: Str) -> Text { refusal(`"orders"`, with_bad_day(bad_day)) }

test "every field of a bad day reaches the plant" {
  minutes = `"cuts_early_minutes": 1, "cuts_late_minutes": 2, "spare_minutes": 3`
  bad_day = "\{{minutes}, \"cooling_kw\": 4.5, \"water_c\": 35.5}"
  parsed = parse(sample_with(`"orders"`, with_bad_day(bad_day)))
  expect parsed.bad_day?.spare_minutes == 3
    and parsed.bad_day?.day == Day {
      compressor: CompressorSpec { cooling_kw: 4.5, electric_kw: 3.5 },
      water_c: 35.5,
      cuts_early_minutes: 1,
      cuts_late_minutes: 2,
    }

  expect Plant { ..parsed, bad_day: none } == parse(sample_bytes)
}

test "an empty bad day is the same as the expected one" {
  parsed = parse(every_field.replace(`"orders"`, with_bad_day(`{}`)))
  expect parsed.bad_day == BadDay { day: parsed.expected_day(), spare_minutes: 0 }
}

test "refuses a bad day that's better than the expected one" {
  expect bad_day_refusal(`{"cooling_kw": 8.01}`)
    == `"bad_day.cooling_kw": can't be above the compressor's 8`
  expect bad_day_refusal(`{"water_c": 27.9}`) == `"bad_day.water_c": can't be below the tank's 28`
  expect bad_day_refusal(`{"cooling_kw": 8, "water_c": 28}`) == "accepted"
}

test "a bad day's minutes are whole numbers from 0 to 1440" {
  field = each("cuts_early_minutes", "cuts_late_minutes", "spare_minutes")
  expect bad_day_refusal("\{\"{field}\": {each(0, 1440)}}") == "accepted"
  value = each("-1", "1441", "1.5", "1e30", "null", `"5"`)
  expect bad_day_refusal("\{\"{field}\": {value}}").starts_with("line 13: \"bad_day.{field}\": ")
}

test "a bad day's other numbers have the ranges of the plant's own" {
  (field, value) = each(
    ("cooling_kw", "-1"),
    ("cooling_kw", `"NaN"`),
    ("cooling_kw", "null"),
    ("water_c", "60.1"),
    ("water_c", `"NaN"`),
    ("water_c", "null"),
  )
  expect bad_day_refusal("\{\"{field}\": {value}}").starts_with("line 13: \"bad_day.{field}\": ")
  expect bad_day_refusal(`{"cooling_kw": 0, "water_c": 60}`) == "accepted"
}

test "refuses a bad day that has an unknown field, or isn't an object" {
  expect bad_day_refusal(`{"spare_minute": 5}`)
    == `"bad_day": line 13: spare_minute isn't allowed here. Did you mean spare_minutes?`
  expect bad_day_refusal(each("null", "5", "[]")).starts_with(`line 13: "bad_day": `)
}

test "damaged input is read or refused, without a panic" (position: u16, new_byte: u8?) {
  var damaged = copy sample_bytes
  index = Int(position) % damaged.size
  if new_byte is some(byte) { damaged[index] = byte } else { damaged.truncate(index) }
  _ = parse(damaged) catch e {
    expect not e.message.is_blank() and e.message.count("line ") <= 1
  }
}
