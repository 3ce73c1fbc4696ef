{
  "start": "2027-01-08 06:00",
  "tank": { "brine_litres": 3000, "start_c": -12, "setpoint_c": -12, "agitator_kw": 0.6 },
  "compressor": { "cooling_kw": 8, "electric_kw": 3.5 },
  "cans": [{ "name": "25kg", "width_mm": 125, "length_mm": 250, "depth_mm": 800 }],
  "frames": [
    { "name": "A", "can": "25kg", "cans": 10, "holds": { "ice_mm": 35 } },
    { "name": "B", "can": "25kg", "cans": 10, "holds": { "ice_mm": 55 } }
  ],
  "power_cuts": [{ "from": "2027-01-08 08:00", "to": "2027-01-08 09:00" }],
  "orders": [
    { "boat": "Abotare", "departs": "2027-01-08 07:44", "can": "25kg", "blocks": 10 },
    { "boat": "Psalm 23", "departs": "2027-01-08 11:47", "can": "25kg", "blocks": 10 }
  ],
  "hoist": { "needs_power": false },
  "bad_day": { "cuts_early_minutes": 90, "cuts_late_minutes": 60, "spare_minutes": 22 }
}
