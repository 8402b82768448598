title: Ada's pinwheel
layout:
overalls, apron, apron
overalls, gown,  tie
scarf,    scarf, tie
