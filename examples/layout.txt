# A pinwheel turns around a square that's cut in two. A flying goose and four squares sit beside it.
title: Ada's goose and pinwheel
layout:
overalls, apron,       apron, sky / goose,      goose \ sky
overalls, lace / gown, tie,   christening gown, denim
scarf,    scarf,       tie,   denim,            flannel \ great-grandmother
