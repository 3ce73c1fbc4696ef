Ice plan for 2027-01-08 06:00 to 2027-01-08 14:44, by next-boat
SHORT by 10 blocks (250 kg).

HARVEST ORDERS, BEST FIRST
Order          Blocks short  kg short   kWh  Hoist jobs  Melted
next-boat                10       250  26.4           0       0
rotation                 10       250  26.4           0       0
biggest-first            10       250  26.4           0       0
best-fit                 10       250  26.4           0       0
keep-full                10       250  26.4           0       0

HOIST SCHEDULE
None.

DEPARTURES
Departs           Boat     Can   Ordered  Loaded  Short
2027-01-08 14:44  Abotare  25kg       10       0     10

BLOCKS
Can   Harvested  Sold  Stored  Melted
25kg          0     0       0       0

ELECTRICITY
26.4 kWh: 21.2 for the compressor and 5.2 for the agitator.
The compressor runs for 6.1 hours.
The brine peaks at -10.4 °C and ends at -12.0 °C.

SPARE MINUTES
None.

ELECTRICITY ON THE BAD DAY
27.2 kWh: 22.0 for the compressor and 5.2 for the agitator.
The compressor runs for 6.3 hours.
The brine peaks at -9.9 °C and ends at -12.0 °C.
