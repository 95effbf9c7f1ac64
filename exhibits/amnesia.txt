# What the lollipop's straight run is for: a source that forgets its number.
#
# The source reboots and starts counting again, while the others still hold its update 20. On the
# circle it can't tell that 20 is a ghost of its former self. On a straight run it can, and jumps to
# 21.
network ring 8
source 1 20
at 5 reboot 1
