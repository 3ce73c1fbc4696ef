Ice plan for 2027-01-08 06:00 to 2027-01-15 06:10, by rotation
SHORT by 2 blocks (50 kg).

HARVEST ORDERS, BEST FIRST
Order          Blocks short  kg short    kWh  Hoist jobs  Melted
next-boat                 2        50  236.5           2       0
rotation                  2        50  236.5           2       0
biggest-first             2        50  236.5           2       0
best-fit                  2        50  236.5           2       0
keep-full                 8       350  619.3          54     220

HOIST SCHEDULE
Start             End    Job      Frame  Cans       Brine °C
2027-01-08 06:00  06:10  harvest  A      10 x 25kg     -12.0
2027-01-15 06:00  06:10  harvest  B      6 x 50kg      -11.3

DEPARTURES
Departs           Boat      Can   Ordered  Loaded  Short
2027-01-08 06:10  Abotare   25kg       12      10      2
2027-01-15 06:10  Psalm 23  50kg        6       6      0

BLOCKS
Can   Harvested  Sold  Stored  Melted
25kg         10    10       0       0
50kg          6     6       0       0

ELECTRICITY
236.5 kWh: 136.7 for the compressor and 99.8 for the agitator.
The compressor runs for 39.1 hours.
The brine peaks at -11.3 °C and ends at -11.6 °C.
