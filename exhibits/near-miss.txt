# The same damage as in 1980, but the bits never come back.
#
# Every router takes 8 for the newest number, and that's the end of it. A storm needs all three
# copies on the move, in the order in which they beat each other.
network arpanet
source BBN 44
at 5 flip HARV 2  # 44 becomes 40
at 5 flip HARV 5  # 40 becomes 8
