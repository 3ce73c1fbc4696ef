{
  "start": "2027-01-08 06:00",
  "tank": { "brine_litres": 3000, "start_c": -12, "setpoint_c": -12, "agitator_kw": 0.6 },
  "compressor": { "cooling_kw": 8, "electric_kw": 3.5 },
  "cans": [{ "name": "25kg", "width_mm": 125, "length_mm": 250, "depth_mm": 800 }],
  "frames": [
    { "name": "A", "can": "25kg", "cans": 10, "holds": { "ice_mm": 62 } },
    { "name": "B", "can": "25kg", "cans": 10, "holds": { "ice_mm": 63 } }
  ],
  "power_cuts": [],
  "orders": [{ "boat": "Abotare", "departs": "2027-01-08 06:10", "can": "25kg", "blocks": 20 }]
}
