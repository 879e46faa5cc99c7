# January
2027-01-04
9 + acme audit plan
10:15 > bolt outage call
10:25 > crane quick question
10:32 <
10:50 <
12 > break lunch
1 <
2:30 ~ 20 crane contract
5:05 .

2027-01-05
9 + bolt post-mortem
11 .
