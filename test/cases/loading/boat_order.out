Ice plan for 2027-01-08 06:00 to 2027-01-08 08:01, by next-boat
SHORT by 3 blocks (100 kg).

HARVEST ORDERS, BEST FIRST
Order          Blocks short  kg short  kWh  Hoist jobs  Melted
next-boat                 3       100  2.9           0       9
rotation                  3       100  2.9           0       9
biggest-first             3       100  2.9           0       9
best-fit                  3       100  2.9           0       9
keep-full                 3       100  2.9           0       9

HOIST SCHEDULE
None.

DEPARTURES
Departs           Boat        Can   Ordered  Loaded  Short
2027-01-08 07:00  Onyame Ye   25kg        4       4      0
2027-01-08 08:00  Psalm 23    25kg        3       3      0
2027-01-08 08:00  Abotare     25kg        4       2      2
2027-01-08 08:01  Still Ekow  50kg        1       0      1

BLOCKS, WITH THE OPENING STOCK
Can   Harvested  Sold  Stored  Melted
25kg         11     9       0       2
50kg          7     0       0       7

ELECTRICITY
2.9 kWh: 1.6 for the compressor and 1.2 for the agitator.
The compressor runs for 0.5 hours.
The brine peaks at -12.0 °C and ends at -12.0 °C.
