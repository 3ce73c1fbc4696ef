Ice plan for 2027-01-08 06:00 to 2027-01-08 09:10, by next-boat
SHORT by 4 blocks (100 kg).

HARVEST ORDERS, BEST FIRST
Order          Blocks short  kg short  kWh  Hoist jobs  Melted
next-boat                 4       100  3.5           1       0
rotation                  4       100  3.5           1       0
biggest-first             4       100  3.5           1       0
best-fit                  4       100  3.5           1       0
keep-full                 4       100  3.5           1       0

HOIST SCHEDULE
Start             End    Job      Frame  Cans       Brine °C
2027-01-08 09:00  09:10  harvest  A      10 x 25kg     -12.0

DEPARTURES
Departs           Boat      Can   Ordered  Loaded  Short
2027-01-08 09:09  Abotare   25kg        4       0      4
2027-01-08 09:10  Psalm 23  25kg       10      10      0

BLOCKS
Can   Harvested  Sold  Stored  Melted
25kg         10    10       0       0

ELECTRICITY
3.5 kWh: 2.8 for the compressor and 0.7 for the agitator.
The compressor runs for 0.8 hours.
The brine peaks at -10.8 °C and ends at -12.0 °C.

SPARE MINUTES
Harvest           Frame  Expected day  Bad day
2027-01-08 09:00  A                 -        -

ELECTRICITY ON THE BAD DAY
0.7 kWh: 0.6 for the compressor and 0.1 for the agitator.
The compressor runs for 0.2 hours.
The brine peaks at -10.4 °C and ends at -10.7 °C.
