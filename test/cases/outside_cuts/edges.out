Ice plan for 2027-01-08 06:00 to 2027-01-08 06:21, by next-boat
SHORT by 2 blocks (50 kg).
Not used: the power cut from 2027-01-08 06:21 to 2027-01-08 08:00 is outside this plan.
Not used: the power cut from 2027-01-08 03:00 to 2027-01-08 06:00 is outside this plan.

HARVEST ORDERS, BEST FIRST
Order          Blocks short  kg short  kWh  Hoist jobs  Melted
next-boat                 2        50  0.5           1       0
rotation                  2        50  0.5           1       0
biggest-first             2        50  0.5           1       0
best-fit                  2        50  0.5           1       0
keep-full                 2        50  0.5           1       0

HOIST SCHEDULE
Start             End    Job      Frame  Cans       Brine °C
2027-01-08 06:11  06:21  harvest  A      10 x 25kg     -11.8

DEPARTURES
Departs           Boat     Can   Ordered  Loaded  Short
2027-01-08 06:21  Abotare  25kg       12      10      2

BLOCKS
Can   Harvested  Sold  Stored  Melted
25kg         10    10       0       0

ELECTRICITY
0.5 kWh: 0.4 for the compressor and 0.1 for the agitator.
The compressor runs for 0.1 hours.
The brine peaks at -11.8 °C and ends at -12.0 °C.
