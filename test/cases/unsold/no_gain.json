{
  "start": "2027-01-08 06:00",
  "tank": {"brine_litres": 3000, "start_c": -10, "setpoint_c": -12, "agitator_kw": 0.6},
  "compressor": {"cooling_kw": 8, "electric_kw": 3.5},
  "cans": [{"name": "25kg", "width_mm": 150, "length_mm": 250, "depth_mm": 667}],
  "frames": [
    {"name": "A", "can": "25kg", "cans": 12, "holds": "solid"},
    {"name": "B", "can": "25kg", "cans": 20, "holds": "water"}
  ],
  "power_cuts": [
    {"from": "2027-01-08 12:00", "to": "2027-01-08 16:50"},
    {"from": "2027-01-09 16:00", "to": "2027-01-10 04:00"}
  ],
  "orders": [
    {"boat": "Abotare", "departs": "2027-01-08 10:00", "can": "25kg", "blocks": 7},
    {"boat": "Psalm 23", "departs": "2027-01-08 17:00", "can": "25kg", "blocks": 12},
    {"boat": "Onyame Ye", "departs": "2027-01-09 22:00", "can": "25kg", "blocks": 4}
  ],
  "store": {"keeps_hours": 4}
}
