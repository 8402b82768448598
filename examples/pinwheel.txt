#  overalls | apron  apron
#  overalls | gown  | tie
#  scarf      scarf | tie
title: Ada's pinwheel
apron | gown, tie
overalls | apron, gown
overalls, gown | scarf
gown, scarf | tie
