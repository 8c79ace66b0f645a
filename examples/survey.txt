# The answers have to add up to the sample.
yes: 43% of 1000 half-up
no: 52% of 1000 half-up
not sure: 4% of 1000 half-up
yes + no + not sure = 1000

# The same yes count, as a share of everyone who was invited.
yes: 21.7% of 2000 truncate
