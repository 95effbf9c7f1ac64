# Three copies of one update, and each looks newer than the last.
#
# On 27 October 1980, a faulty router dropped bits from update 44 and sent it on as 40 and as 8.
# On a circle of 64 numbers, 40 is ahead of 8, 44 is ahead of 40, and 8 is ahead of 44. The ARPANET
# was down for hours. Here the same three numbers meet on its smaller map of 1970.
network arpanet
source BBN 44
at 5 flip HARV 2  # 44 becomes 40
at 5 flip HARV 5  # 40 becomes 8
at 5 flip HARV 5  # the bits come back: 40
at 5 flip HARV 2  # and 44
