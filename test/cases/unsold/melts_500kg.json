{
  "start": "2027-01-08 06:00",
  "tank": {"brine_litres": 3000, "start_c": -10, "setpoint_c": -12},
  "compressor": {"cooling_kw": 8, "electric_kw": 3.5},
  "store": {"keeps_hours": 6},
  "cans": [{"name": "25kg", "width_mm": 150, "length_mm": 250, "depth_mm": 667}],
  "frames": [
    {"name": "A", "can": "25kg", "cans": 20, "holds": "water"},
    {"name": "B", "can": "25kg", "cans": 6, "holds": "solid"},
    {"name": "C", "can": "25kg", "cans": 6, "holds": "solid"},
    {"name": "D", "can": "25kg", "cans": 6, "holds": "water"},
    {"name": "E", "can": "25kg", "cans": 6, "holds": "water"}
  ],
  "power_cuts": [{"from": "2027-01-08 22:00", "to": "2027-01-09 06:00"}],
  "orders": [
    {"boat": "1", "departs": "2027-01-08 15:00", "can": "25kg", "blocks": 11},
    {"boat": "2", "departs": "2027-01-08 22:00", "can": "25kg", "blocks": 8},
    {"boat": "3", "departs": "2027-01-09 19:00", "can": "25kg", "blocks": 5}
  ]
}
