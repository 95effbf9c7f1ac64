# What flushing is for, and what plain numbers cost: they can run out.
#
# A flip takes one copy from 31 to 63. A circle just carries on to 0. With plain numbers, the source
# has to flush its update from every router, and its news waits until the flush has expired.
network star 6
source 2 31
at 5 flip 5 5  # at router 5, 31 becomes 63
at 15 send
