points: win 3, draw 1, loss 0

# Each line is for the teams that the lines above leave tied.
overall: points
head-to-head: points, goal difference; restart after the table
overall: goal difference, goals scored, fair play points, lots

# Places go out in this order.
top 2: Champions League
winner of National Cup: Europa League
top 1: Conference League
bottom 1: Relegation
