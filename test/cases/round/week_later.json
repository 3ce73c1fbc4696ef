{
  "start": "2027-01-08 06:00",
  "tank": { "brine_litres": 3000, "start_c": -12, "setpoint_c": -12, "agitator_kw": 0.6 },
  "compressor": { "cooling_kw": 8, "electric_kw": 3.5 },
  "cans": [
    { "name": "25kg", "width_mm": 125, "length_mm": 250, "depth_mm": 800 },
    { "name": "50kg", "width_mm": 200, "length_mm": 250, "depth_mm": 1000 }
  ],
  "frames": [
    { "name": "A", "can": "25kg", "cans": 10, "holds": "solid" },
    { "name": "B", "can": "50kg", "cans": 6, "holds": "solid" }
  ],
  "power_cuts": [{ "from": "2027-01-15 04:10", "to": "2027-01-15 06:00" }],
  "orders": [
    { "boat": "Abotare", "departs": "2027-01-08 06:10", "can": "25kg", "blocks": 12 },
    { "boat": "Psalm 23", "departs": "2027-01-15 06:10", "can": "50kg", "blocks": 6 }
  ],
  "store": { "keeps_hours": 1 }
}
