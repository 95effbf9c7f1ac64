# What aging is for: a source whose own number slips back.
#
# A flip takes the source from 20 to 4, so its next news is number 5, and nobody believes it. Only
# plain numbers recover by themselves, when the old update 20 dies of age.
network grid 4 3
source 1 20
at 5 flip 1 4  # 20 becomes 4
at 10 send
