Ice plan for 2027-01-08 06:00 to 2027-01-08 06:27, by next-boat
Every order is filled.

HARVEST ORDERS, BEST FIRST
Order          Blocks short  kg short  kWh  Hoist jobs  Melted
next-boat                 0         0  1.0           2       0
rotation                  0         0  1.0           2       0
biggest-first             0         0  1.0           2       0
best-fit                  0         0  1.0           2       0
keep-full                 0         0  1.0           2       0

HOIST SCHEDULE
Start             End    Job      Frame  Cans       Brine °C
2027-01-08 06:00  06:12  harvest  A      10 x 25kg     -12.0
2027-01-08 06:15  06:27  harvest  B      10 x 25kg     -12.0

DEPARTURES
Departs           Boat     Can   Ordered  Loaded  Short
2027-01-08 06:27  Abotare  25kg       18      18      0

BLOCKS
Can   Harvested  Sold  Stored  Melted
25kg         20    18       2       0

ELECTRICITY
1.0 kWh: 0.7 for the compressor and 0.3 for the agitator.
The compressor runs for 0.2 hours.
The brine peaks at -12.0 °C and ends at -12.0 °C.
