#  apron | tie
#  ------+------   hem runs along the bottom
#  scarf | shirt
title: Four-patch
apron | tie
scarf | shirt
apron, tie | scarf, shirt
scarf, shirt | hem
