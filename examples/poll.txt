# The number of men was only published as a percentage.
men: 48% of 1000 half-up
yes men: 40.3% of men half-up
