Ice plan for 2027-01-08 06:00 to 2027-01-08 18:03, by next-boat
Every order is filled.

HARVEST ORDERS, BEST FIRST
Order          Blocks short  kg short   kWh  Hoist jobs  Melted
next-boat                 0         0  31.4           2       0
rotation                  0         0  31.4           2       0
biggest-first             0         0  31.4           2       0
best-fit                  0         0  31.4           2       0
keep-full                 0         0  31.4           2       0

HOIST SCHEDULE
Start             End    Job      Frame  Cans       Brine °C
2027-01-08 06:00  06:10  refill   A      10 x 25kg     -12.0
2027-01-08 17:53  18:03  harvest  A      10 x 25kg     -12.0

DEPARTURES
Departs           Boat     Can   Ordered  Loaded  Short
2027-01-08 18:03  Abotare  25kg        8       8      0

BLOCKS
Can   Harvested  Sold  Stored  Melted
25kg         10     8       2       0

ELECTRICITY
31.4 kWh: 24.2 for the compressor and 7.2 for the agitator.
The compressor runs for 6.9 hours.
The brine peaks at -10.4 °C and ends at -12.0 °C.

SPARE MINUTES
Harvest           Frame  Expected day  Bad day
2027-01-08 17:53  A               201       30

ELECTRICITY ON THE BAD DAY
49.1 kWh: 41.9 for the compressor and 7.2 for the agitator.
The compressor runs for 12.0 hours.
The brine peaks at -8.1 °C and ends at -9.8 °C.
