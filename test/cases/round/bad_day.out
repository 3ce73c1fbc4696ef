Ice plan for 2027-01-08 06:00 to 2027-01-08 11:10, by next-boat
Every order is filled.

HARVEST ORDERS, BEST FIRST
Order          Blocks short  kg short   kWh  Hoist jobs  Melted
next-boat                 0         0  11.6           1       0
rotation                  0         0  11.6           1       0
biggest-first             0         0  11.6           1       0
best-fit                  0         0  11.6           1       0
keep-full                 0         0  11.6           1       0

HOIST SCHEDULE
Start             End    Job      Frame  Cans       Brine °C
2027-01-08 11:00  11:10  harvest  A      10 x 25kg     -12.0

DEPARTURES
Departs           Boat     Can   Ordered  Loaded  Short
2027-01-08 11:10  Abotare  25kg       10      10      0

BLOCKS
Can   Harvested  Sold  Stored  Melted
25kg         10    10       0       0

ELECTRICITY
11.6 kWh: 8.5 for the compressor and 3.1 for the agitator.
The compressor runs for 2.4 hours.
The brine peaks at -12.0 °C and ends at -12.0 °C.

SPARE MINUTES
Harvest           Frame  Expected day  Bad day
2027-01-08 11:00  A                39       24

ELECTRICITY ON THE BAD DAY
21.2 kWh: 18.1 for the compressor and 3.1 for the agitator.
The compressor runs for 5.2 hours.
The brine peaks at -10.9 °C and ends at -11.0 °C.
