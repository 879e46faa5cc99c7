Timesheet for acme, rounded up to 15 minutes
2027-01-04  09:00-10:15  1:15  lines 3-4    audit plan
2027-01-04  10:50-12:00  1:10  lines 7-8    audit plan
2027-01-04  13:00-14:10  1:10  lines 9-10   audit plan
2027-01-04  14:30-17:05  2:35  lines 10-11  audit plan
2027-01-04  worked       6:10  billed 6:15
Total       worked       6:10  billed 6:15

Timesheet for bolt, rounded to the nearest 6 minutes, and at least 0:30 a day
2027-01-04  10:15-10:25  0:10  lines 4-5    outage call
2027-01-04  10:32-10:50  0:18  lines 6-7    outage call
2027-01-04  worked       0:28  billed 0:30
Total       worked       0:28  billed 0:30

Timesheet for crane, rounded down to 15 minutes
2027-01-04  10:25-10:32  0:07  lines 5-6    quick question
2027-01-04  14:10-14:30  0:20  line 10      contract
2027-01-04  worked       0:27  billed 0:15
Total       worked       0:27  billed 0:15

Billed days  worked  breaks  span
2027-01-04     7:05    1:00  8:05

For review, and not billed
2027-01-05 (line 13): it has more than one reading, so add am or pm
  line 14  9 + bolt post-mortem  [09:00 or 21:00]
  line 15  11 .  [11:00 or 23:00]
