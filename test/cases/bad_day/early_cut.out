Ice plan for 2027-01-08 06:00 to 2027-01-09 05:30, by next-boat
Every order is filled.

HARVEST ORDERS, BEST FIRST
Order          Blocks short  kg short   kWh  Hoist jobs  Melted
next-boat                 0         0  17.7           1       0
rotation                  0         0  17.7           1       0
biggest-first             0         0  17.7           1       0
best-fit                  0         0  17.7           1       0
keep-full                10       250  38.6           4      20

HOIST SCHEDULE
Start             End    Job      Frame  Cans       Brine °C
2027-01-08 17:20  17:30  harvest  A      10 x 25kg     -12.0

DEPARTURES
Departs           Boat     Can   Ordered  Loaded  Short
2027-01-09 05:30  Abotare  25kg       10      10      0

BLOCKS
Can   Harvested  Sold  Stored  Melted
25kg         10    10       0       0

ELECTRICITY
17.7 kWh: 10.5 for the compressor and 7.2 for the agitator.
The compressor runs for 3.0 hours.
The brine peaks at -7.8 °C and ends at -7.8 °C.

SPARE MINUTES
Harvest           Frame  Expected day  Bad day
2027-01-08 17:20  A                 -        -

ELECTRICITY ON THE BAD DAY
17.0 kWh: 10.1 for the compressor and 6.9 for the agitator.
The compressor runs for 2.9 hours.
The brine peaks at -7.6 °C and ends at -7.6 °C.
