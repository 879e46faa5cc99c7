client,from,rate,cap
acme,2026-01-01,150,
bolt,2026-01-01,180,
bolt,2027-01-05,200,400
crane,2026-01-01,92.50,
