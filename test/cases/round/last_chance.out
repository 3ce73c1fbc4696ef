Ice plan for 2027-01-08 05:58 to 2027-01-08 14:40, by next-boat
SHORT by 2 blocks (50 kg).

HARVEST ORDERS, BEST FIRST
Order          Blocks short  kg short   kWh  Hoist jobs  Melted
next-boat                 2        50  25.6           2       0
rotation                  2        50  25.6           2       0
biggest-first             2        50  25.6           2       0
best-fit                  2        50  25.6           2       0
keep-full                 2        50  25.6           2       0

HOIST SCHEDULE
Start             End    Job      Frame  Cans       Brine °C
2027-01-08 06:00  06:10  refill   A      10 x 25kg     -12.0
2027-01-08 14:30  14:40  harvest  A      10 x 25kg     -12.0

DEPARTURES
Departs           Boat     Can   Ordered  Loaded  Short
2027-01-08 14:40  Abotare  25kg       12      10      2

BLOCKS
Can   Harvested  Sold  Stored  Melted
25kg         10    10       0       0

ELECTRICITY
25.6 kWh: 20.4 for the compressor and 5.2 for the agitator.
The compressor runs for 5.8 hours.
The brine peaks at -10.6 °C and ends at -12.0 °C.
