client,step,rounding,minimum
acme,15,up,
bolt,6,nearest,30
crane,15,down,
