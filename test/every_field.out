Ice plan for 2027-01-08 06:00 to 2027-01-08 10:00, by next-boat
SHORT by 8 blocks (200 kg).

HARVEST ORDERS, BEST FIRST
Order          Blocks short  kg short  kWh  Hoist jobs  Melted
next-boat                 8       200  4.0           1       3
rotation                  8       200  4.0           1       3
biggest-first             8       200  4.0           1       3
best-fit                  8       200  4.0           1       3
keep-full                 8       200  4.0           3       3

HOIST SCHEDULE
Start             End    Job      Frame  Cans      Brine °C
2027-01-08 06:00  06:15  harvest  B      9 x 48kg     -10.0

DEPARTURES
Departs           Boat         Can   Ordered  Loaded  Short
2027-01-08 06:00  Adom Wo Wim  25kg        3       3      0
2027-01-08 08:00  Onyame Ye    48kg        6       6      0
2027-01-08 10:00  Psalm 23     25kg        4       4      0
2027-01-08 10:00  Abotare      25kg        7       1      6
2027-01-08 10:00  Still Ekow   25kg        2       0      2

BLOCKS, WITH THE OPENING STOCK
Can   Harvested  Sold  Stored  Melted
25kg          9     8       0       1
48kg         11     6       3       2

ELECTRICITY
4.0 kWh: 2.5 for the compressor and 1.5 for the agitator.
The compressor runs for 1.0 hours.
The brine peaks at -6.7 °C and ends at -6.7 °C.
