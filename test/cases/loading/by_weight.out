Ice plan for 2027-01-08 06:00 to 2027-01-08 06:10, by next-boat
SHORT by 10 blocks (250 kg).

HARVEST ORDERS, BEST FIRST
Order          Blocks short  kg short  kWh  Hoist jobs  Melted
next-boat                10       250  0.5           1       0
rotation                 10       250  0.5           1       0
biggest-first            10       250  0.5           1       0
best-fit                 10       250  0.5           1       0
keep-full                 6       300  0.4           1       0

HOIST SCHEDULE
Start             End    Job      Frame  Cans      Brine °C
2027-01-08 06:00  06:10  harvest  B      6 x 50kg     -12.0

DEPARTURES
Departs           Boat     Can   Ordered  Loaded  Short
2027-01-08 06:10  Abotare  25kg       10       0     10
2027-01-08 06:10  Abotare  50kg        6       6      0

BLOCKS
Can   Harvested  Sold  Stored  Melted
25kg          0     0       0       0
50kg          6     6       0       0

ELECTRICITY
0.5 kWh: 0.4 for the compressor and 0.1 for the agitator.
The compressor runs for 0.1 hours.
The brine peaks at -12.0 °C and ends at -12.0 °C.
