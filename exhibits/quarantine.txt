# Unplugging the faulty router, one tick too late.
#
# The storm of 1980 begins, and at tick 10 the operators cut both of HARV's lines. At tick 9 that
# would have worked. But now BBN has passed on all three copies, and wherever numbers go round in a
# circle, the storm goes on without HARV.
network arpanet
source BBN 44
at 5 flip HARV 2
at 5 flip HARV 5
at 5 flip HARV 5
at 5 flip HARV 2
at 10 cut HARV BBN
at 10 cut HARV CARN
