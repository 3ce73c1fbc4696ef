{
  "start": "2027-01-08 06:00",
  "tank": { "brine_litres": 7000, "start_c": -11, "setpoint_c": -12, "leak_w_per_c": 45 },
  "compressor": { "cooling_kw": 17, "electric_kw": 7.5 },
  "hoist": { "harvest_minutes": 15, "refill_minutes": 10 },
  "store": { "keeps_hours": 14 },
  "cans": [
    { "name": "25kg", "width_mm": 150, "length_mm": 250, "depth_mm": 667 },
    { "name": "50kg", "width_mm": 180, "length_mm": 350, "depth_mm": 794 }
  ],
  "frames": [
    { "name": "A", "can": "25kg", "cans": 12, "holds": "solid" },
    { "name": "B", "can": "25kg", "cans": 12, "holds": { "ice_mm": 60 } },
    { "name": "C", "can": "25kg", "cans": 12, "holds": { "ice_mm": 35 } },
    { "name": "D", "can": "25kg", "cans": 12, "holds": "water" },
    { "name": "E", "can": "25kg", "cans": 8, "holds": "empty" },
    { "name": "F", "can": "25kg", "cans": 8, "holds": "empty" },
    { "name": "G", "can": "50kg", "cans": 8, "holds": { "ice_mm": 70 } },
    { "name": "H", "can": "50kg", "cans": 8, "holds": "empty" },
    { "name": "J", "can": "50kg", "cans": 6, "holds": "empty" }
  ],
  "stock": [{ "can": "25kg", "blocks": 6, "harvested": "2027-01-08 02:00" }],
  "power_cuts": [
    { "from": "2027-01-08 18:00", "to": "2027-01-08 22:00" },
    { "from": "2027-01-10 02:00", "to": "2027-01-10 06:00" }
  ],
  "bad_day": { "cuts_late_minutes": 60, "cooling_kw": 16, "spare_minutes": 15 },
  "orders": [
    { "boat": "Sea Never Dry", "departs": "2027-01-08 10:00", "can": "25kg", "blocks": 16 },
    { "boat": "Adom Wo Wim", "departs": "2027-01-08 16:30", "can": "25kg", "blocks": 22 },
    { "boat": "Nyame Bekyere", "departs": "2027-01-09 04:30", "can": "25kg", "blocks": 18 },
    { "boat": "Nyame Bekyere", "departs": "2027-01-09 04:30", "can": "50kg", "blocks": 8 },
    { "boat": "Psalm 23", "departs": "2027-01-09 05:30", "can": "25kg", "blocks": 12 },
    { "boat": "Onyame Ye", "departs": "2027-01-09 16:00", "can": "50kg", "blocks": 12 },
    { "boat": "Sea Never Dry", "departs": "2027-01-09 17:00", "can": "25kg", "blocks": 14 },
    { "boat": "Abotare", "departs": "2027-01-10 04:30", "can": "25kg", "blocks": 24 },
    { "boat": "Still Ekow", "departs": "2027-01-10 05:00", "can": "50kg", "blocks": 8 },
    { "boat": "Psalm 23", "departs": "2027-01-10 06:00", "can": "25kg", "blocks": 12 }
  ]
}
