# Turning it off and on again only works if everyone does it at once.
#
# The storm of 1980 begins, and the operators reboot the faulty router, and then the source. Their
# neighbors infect them again. At last they reboot the whole network in the same instant.
network arpanet
source BBN 44
at 5 flip HARV 2
at 5 flip HARV 5
at 5 flip HARV 5
at 5 flip HARV 2
at 80 reboot HARV
at 160 reboot BBN
at 280 reboot all
