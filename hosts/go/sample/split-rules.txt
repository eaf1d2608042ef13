points: win 3, draw 1, loss 0
overall: points, unrounded points, goal difference, lots

group of 2: Upper; points halved, rounded up
group of 2: Lower; points halved, rounded up

top 1: Europe
bottom 1: Relegation
