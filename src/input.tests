const sample_bytes: [u8] = embed "../examples/small.json"

fn sample_with(from: Str, to: Str) -> Text { sample_bytes.utf8_lossy().replace(from, to) }

fn refusal(from: Str, to: Str) -> Text {
  _ = parse(sample_with(from, to)) catch e { return e.message }
  "accepted"
}

test "reads every part, and sorts the orders by departure" {
  parsed = parse(sample_bytes)
  expect parsed.cans.map(size => size.width_mm) == [150]
  expect parsed.frames.map(frame => frame.holds) == [:ice_mm(55), :empty, :empty]
  expect parsed.stock == [Stock { can: 0, blocks: 4, harvested: parsed.start - 120 }]
  expect parsed.power_cuts == [Span { start: parsed.start + 720, end: parsed.start + 960 }]
  expect parsed.orders.map(order => (order.departs - parsed.start, order.blocks))
    == [(180, 6), (660, 8), (1380, 10)]
  expect parsed.hoist == HoistSpec { harvest_minutes: 10, refill_minutes: 10, needs_power: true }
}

test "refuses values that no plant could have" {
  expect refusal(`"setpoint_c": -12`, `"setpoint_c": 12`)
    == `line 3: "tank.setpoint_c": must be -50 to -1`
  expect refusal(`"cooling_kw": 8`, `"cooling_kw": "NaN"`)
    == `line 4: "compressor.cooling_kw": must be 0 to 1000000`
  expect refusal(`"width_mm": 150`, `"width_mm": 0`)
    == `line 5: "cans[0].width_mm": must be 1 to 5000`
}

test "refuses a misspelled field in place of using its default" {
  expect refusal("power_cuts", "powercuts").contains("powercuts")
}

test "refuses parts that disagree" {
  expect refusal(`"name": "B"`, `"name": "A"`) == `two frames are named "A"`
  expect refusal(`"name": "25kg"`, `"name": "small"`) == `no can is named "25kg"`
  expect refusal("08 22:00", "08 18:00") == `line 12: "power_cuts[0]": must end after it begins`
  expect refusal("08 09:00", "08 05:59")
    == `"Sea Never Dry" departs at 2027-01-08 05:59, before the start`
  expect refusal("08 04:00", "08 06:01")
    == "stock is harvested at 2027-01-08 06:01, after the start"
}

test "damaged input is read or refused, without a panic" (position: u16, new_byte: u8?) {
  var damaged = copy sample_bytes
  index = Int(position) % damaged.size
  if new_byte is some(byte) { damaged[index] = byte } else { damaged.truncate(index) }
  _ = parse(damaged) catch e { expect not e.message.is_blank() }
}
