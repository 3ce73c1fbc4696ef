Ice plan for 2027-01-08 06:00 to 2027-01-08 19:02, by keep-full
Every order is filled.

HARVEST ORDERS, BEST FIRST
Order          Blocks short  kg short   kWh  Hoist jobs  Melted
next-boat                 0         0  17.6           0       0
rotation                  0         0  17.6           0       0
biggest-first             0         0  17.6           0       0
best-fit                  0         0  17.6           0       0
keep-full                 0         0  41.0           3       0

HOIST SCHEDULE
Start             End    Job      Frame  Cans       Brine °C
2027-01-08 06:00  06:10  refill   A      10 x 25kg     -12.0
2027-01-08 14:55  15:05  harvest  A      10 x 25kg     -12.0
2027-01-08 15:05  15:15  refill   A      10 x 25kg     -12.0

DEPARTURES
Departs           Boat     Can   Ordered  Loaded  Short
2027-01-08 19:02  Abotare  25kg        6       6      0

BLOCKS, WITH THE OPENING STOCK
Can   Harvested  Sold  Stored  Melted
25kg         16     6      10       0

ELECTRICITY
41.0 kWh: 33.7 for the compressor and 7.3 for the agitator.
The compressor runs for 9.6 hours.
The brine peaks at -10.4 °C and ends at -12.0 °C.
