Ice plan for 2027-01-08 06:00 to 2027-01-08 11:47, by next-boat
Every order is filled.

HARVEST ORDERS, BEST FIRST
Order          Blocks short  kg short   kWh  Hoist jobs  Melted
next-boat                 0         0  12.4           2       0
rotation                  0         0  12.4           2       0
biggest-first             0         0  12.4           2       0
best-fit                  0         0  12.4           2       0
keep-full                10       250  17.5           2       0

HOIST SCHEDULE
Start             End    Job      Frame  Cans       Brine °C
2027-01-08 07:34  07:44  harvest  B      10 x 25kg     -12.0
2027-01-08 11:37  11:47  harvest  A      10 x 25kg     -12.0

DEPARTURES
Departs           Boat      Can   Ordered  Loaded  Short
2027-01-08 07:44  Abotare   25kg       10      10      0
2027-01-08 11:47  Psalm 23  25kg       10      10      0

BLOCKS
Can   Harvested  Sold  Stored  Melted
25kg         20    20       0       0

ELECTRICITY
12.4 kWh: 9.6 for the compressor and 2.9 for the agitator.
The compressor runs for 2.7 hours.
The brine peaks at -11.2 °C and ends at -12.0 °C.

SPARE MINUTES
Harvest           Frame  Expected day  Bad day
2027-01-08 07:34  B                29       22
2027-01-08 11:37  A                87       22

ELECTRICITY ON THE BAD DAY
8.9 kWh: 7.5 for the compressor and 1.4 for the agitator.
The compressor runs for 2.1 hours.
The brine peaks at -8.8 °C and ends at -11.5 °C.
