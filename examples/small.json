{
  "start": "2027-01-08 06:00",
  "tank": { "brine_litres": 3000, "start_c": -10, "setpoint_c": -12 },
  "compressor": { "cooling_kw": 8, "electric_kw": 3.5 },
  "cans": [{ "name": "25kg", "width_mm": 150, "length_mm": 250, "depth_mm": 667 }],
  "frames": [
    { "name": "A", "can": "25kg", "cans": 10, "holds": { "ice_mm": 55 } },
    { "name": "B", "can": "25kg", "cans": 10 },
    { "name": "C", "can": "25kg", "cans": 10 }
  ],
  "stock": [{ "can": "25kg", "blocks": 4, "harvested": "2027-01-08 04:00" }],
  "power_cuts": [{ "from": "2027-01-08 18:00", "to": "2027-01-08 22:00" }],
  "orders": [
    { "boat": "Nyame Bekyere", "departs": "2027-01-09 05:00", "can": "25kg", "blocks": 10 },
    { "boat": "Sea Never Dry", "departs": "2027-01-08 09:00", "can": "25kg", "blocks": 6 },
    { "boat": "Adom Wo Wim", "departs": "2027-01-08 17:00", "can": "25kg", "blocks": 8 }
  ]
}
