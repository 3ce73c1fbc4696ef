Ice plan for 2027-01-08 06:00 to 2027-01-09 22:00, by next-boat
SHORT by 11 blocks (275 kg).

HARVEST ORDERS, BEST FIRST
Order          Blocks short  kg short    kWh  Hoist jobs  Melted
next-boat                11       275   75.0           1       0
rotation                 11       275   75.0           1       0
biggest-first            11       275   75.0           1       0
best-fit                 11       275   75.0           1       0
keep-full                16       400  118.0           6      37

HOIST SCHEDULE
Start             End    Job      Frame  Cans       Brine °C
2027-01-08 16:50  17:00  harvest  A      12 x 25kg      -4.4

DEPARTURES
Departs           Boat       Can   Ordered  Loaded  Short
2027-01-08 10:00  Abotare    25kg        7       0      7
2027-01-08 17:00  Psalm 23   25kg       12      12      0
2027-01-09 22:00  Onyame Ye  25kg        4       0      4

BLOCKS
Can   Harvested  Sold  Stored  Melted
25kg         12    12       0       0

ELECTRICITY
75.0 kWh: 57.5 for the compressor and 17.5 for the agitator.
The compressor runs for 16.4 hours.
The brine peaks at -4.4 °C and ends at -9.9 °C.
