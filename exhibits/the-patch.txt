# What ended the real storm: a patch that makes routers ignore the updates.
#
# The storm of 1980 begins, and the operators patch every router. Ten ticks later they take the
# patch off, which is too soon: copies are still waiting in the queues, and the storm comes back.
# The second time, they leave it on until every queue is empty, and the storm is cured.
network arpanet
source BBN 44
at 5 flip HARV 2
at 5 flip HARV 5
at 5 flip HARV 5
at 5 flip HARV 2
at 80 patch all
at 90 unpatch all
at 160 patch all
at 280 unpatch all
