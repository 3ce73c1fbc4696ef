{
  "start": "2027-01-08 06:00",
  "tank": {
    "brine_litres": 3000, "start_c": -10, "setpoint_c": -12, "water_c": 24, "air_c": 33,
    "leak_w_per_c": 41, "agitator_kw": 1.5, "stirred_w_per_m2_c": 130, "still_w_per_m2_c": 55
  },
  "compressor": { "cooling_kw": 4, "electric_kw": 2.5 },
  "hoist": { "harvest_minutes": 15, "refill_minutes": 7, "needs_power": false },
  "store": { "keeps_hours": 5 },
  "cans": [
    { "name": "25kg", "width_mm": 100, "length_mm": 250, "depth_mm": 1000 },
    { "name": "48kg", "width_mm": 200, "length_mm": 300, "depth_mm": 800 }
  ],
  "frames": [
    { "name": "A", "can": "25kg", "cans": 3, "holds": "water" },
    { "name": "B", "can": "48kg", "cans": 9, "holds": "solid" },
    { "name": "C", "can": "48kg", "cans": 2, "holds": { "ice_mm": 20 } },
    { "name": "D", "can": "25kg", "cans": 4, "holds": "empty" }
  ],
  "stock": [
    { "can": "25kg", "blocks": 5, "harvested": "2027-01-08 06:00" },
    { "can": "25kg", "blocks": 4, "harvested": "2027-01-08 02:00" },
    { "can": "48kg", "blocks": 2, "harvested": "2027-01-08 01:30" }
  ],
  "power_cuts": [
    { "from": "2027-01-08 07:00", "to": "2027-01-08 09:00" },
    { "from": "2027-01-08 05:00", "to": "2027-01-08 08:00" }
  ],
  "orders": [
    { "boat": "Psalm 23", "departs": "2027-01-08 10:00", "can": "25kg", "blocks": 4 },
    { "boat": "Abotare", "departs": "2027-01-08 10:00", "can": "25kg", "blocks": 7 },
    { "boat": "Still Ekow", "departs": "2027-01-08 10:00", "can": "25kg", "blocks": 2 },
    { "boat": "Onyame Ye", "departs": "2027-01-08 08:00", "can": "48kg", "blocks": 6 },
    { "boat": "Adom Wo Wim", "departs": "2027-01-08 06:00", "can": "25kg", "blocks": 3 }
  ]
}
