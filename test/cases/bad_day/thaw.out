Ice plan for 2027-01-08 06:00 to 2027-01-08 18:28, by next-boat
Every order is filled.

HARVEST ORDERS, BEST FIRST
Order          Blocks short  kg short   kWh  Hoist jobs  Melted
next-boat                 0         0  32.6           1       0
rotation                  0         0  32.6           1       0
biggest-first             0         0  32.6           1       0
best-fit                  0         0  32.6           1       0
keep-full                 0         0  32.6           1       0

HOIST SCHEDULE
Start             End    Job      Frame  Cans       Brine °C
2027-01-08 18:18  18:28  harvest  A      10 x 25kg     -12.0

DEPARTURES
Departs           Boat     Can   Ordered  Loaded  Short
2027-01-08 18:28  Abotare  25kg       10      10      0

BLOCKS
Can   Harvested  Sold  Stored  Melted
25kg         10    10       0       0

ELECTRICITY
32.6 kWh: 25.7 for the compressor and 6.9 for the agitator.
The compressor runs for 7.3 hours.
The brine peaks at -0.7 °C and ends at -12.0 °C.

SPARE MINUTES
Harvest           Frame  Expected day  Bad day
2027-01-08 18:18  A                 -       40

ELECTRICITY ON THE BAD DAY
14.2 kWh: 12.1 for the compressor and 2.1 for the agitator.
The compressor runs for 3.5 hours.
The brine peaks at 1.4 °C and ends at -5.2 °C.
