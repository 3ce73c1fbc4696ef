Ice plan for 2027-01-08 06:00 to 2027-01-08 07:00, by keep-full
Every order is filled.
Not used: the power cut from 2027-02-08 18:00 to 2027-02-08 22:00 is outside this plan.

HARVEST ORDERS, BEST FIRST
Order          Blocks short  kg short  kWh  Hoist jobs  Melted
next-boat                 0         0  2.1           0       0
rotation                  0         0  2.1           0       0
biggest-first             0         0  2.1           0       0
best-fit                  0         0  2.1           0       0
keep-full                 0         0  3.0           2       0

HOIST SCHEDULE
Start             End    Job      Frame  Cans       Brine °C
2027-01-08 06:00  06:10  harvest  A      10 x 25kg     -12.0
2027-01-08 06:15  06:25  refill   A      10 x 25kg     -12.0

DEPARTURES
Departs           Boat     Can   Ordered  Loaded  Short
2027-01-08 07:00  Abotare  25kg        6       6      0

BLOCKS, WITH THE OPENING STOCK
Can   Harvested  Sold  Stored  Melted
25kg         16     6      10       0

ELECTRICITY
3.0 kWh: 2.4 for the compressor and 0.6 for the agitator.
The compressor runs for 0.7 hours.
The brine peaks at -10.4 °C and ends at -10.4 °C.
