{
  "start": "2027-01-08 06:00",
  "tank": { "brine_litres": 3000, "start_c": -12, "setpoint_c": -12, "agitator_kw": 0.6 },
  "compressor": { "cooling_kw": 8, "electric_kw": 3.5 },
  "cans": [
    { "name": "25kg", "width_mm": 125, "length_mm": 250, "depth_mm": 800 },
    { "name": "50kg", "width_mm": 200, "length_mm": 250, "depth_mm": 1000 }
  ],
  "frames": [],
  "power_cuts": [],
  "orders": [
    { "boat": "Psalm 23", "departs": "2027-01-08 08:00", "can": "25kg", "blocks": 3 },
    { "boat": "Abotare", "departs": "2027-01-08 08:00", "can": "25kg", "blocks": 4 },
    { "boat": "Onyame Ye", "departs": "2027-01-08 07:00", "can": "25kg", "blocks": 4 },
    { "boat": "Still Ekow", "departs": "2027-01-08 08:01", "can": "50kg", "blocks": 1 }
  ],
  "store": { "keeps_hours": 2 },
  "stock": [
    { "can": "25kg", "blocks": 5, "harvested": "2027-01-08 06:00" },
    { "can": "50kg", "blocks": 7, "harvested": "2027-01-08 06:00" },
    { "can": "25kg", "blocks": 6, "harvested": "2027-01-08 05:00" }
  ]
}
