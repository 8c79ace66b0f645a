agree: 43% of 19 half-up

men: 48% of 50 half-even
women: 50% of 50 half-even
men + women = 50
