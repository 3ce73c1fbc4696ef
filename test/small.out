Ice plan for 2027-01-08 06:00 to 2027-01-09 05:00, by next-boat
SHORT by 2 blocks (50 kg).

HARVEST ORDERS, BEST FIRST
Order          Blocks short  kg short   kWh  Hoist jobs  Melted
next-boat                 2        50  51.0           3       2
rotation                  2        50  51.0           3       2
biggest-first             2        50  51.0           3       2
best-fit                  2        50  51.0           3       2
keep-full                 2        50  80.8           8       2

HOIST SCHEDULE
Start             End    Job      Frame  Cans       Brine °C
2027-01-08 06:00  06:10  refill   B      10 x 25kg     -10.0
2027-01-08 09:50  10:00  harvest  A      10 x 25kg     -10.3
2027-01-08 17:15  17:25  harvest  B      10 x 25kg     -12.0

DEPARTURES
Departs           Boat           Can   Ordered  Loaded  Short
2027-01-08 09:00  Sea Never Dry  25kg        6       4      2
2027-01-08 17:00  Adom Wo Wim    25kg        8       8      0
2027-01-09 05:00  Nyame Bekyere  25kg       10      10      0

BLOCKS, WITH THE OPENING STOCK
Can   Harvested  Sold  Stored  Melted
25kg         24    22       0       2

ELECTRICITY
51.0 kWh: 36.8 for the compressor and 14.3 for the agitator.
The compressor runs for 10.5 hours.
The brine peaks at -8.7 °C and ends at -12.0 °C.
