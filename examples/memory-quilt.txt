# A pinwheel turns around a four-patch. A flying goose and six squares sit beside it, and Grandpa's
# flannel runs along the bottom.
title: Ada's memory quilt

# The four-patch in the middle of the pinwheel. Its two seams cross.
christening gown, baby bib | romper, blanket
christening gown, romper | baby bib, blanket

# The pinwheel
Mom's apron | christening gown, baby bib, Dad's tie
Tom's overalls | Mom's apron, christening gown, romper
Tom's overalls, romper, blanket | Nana's scarf
baby bib, blanket, Nana's scarf | Dad's tie

# The goose points up, and touches the top of the quilt only with its tip.
sky blue blouse | wedding dress
wedding dress | choir robe

# Below the goose are two rows of three squares.
sundress, pajamas, school plaid | prom satin, scout shirt, work denim
sundress, prom satin | pajamas, scout shirt
pajamas, scout shirt | school plaid, work denim
wedding dress | sundress, pajamas, school plaid

# The long seams
Mom's apron, Dad's tie | sky blue blouse, sundress, prom satin
Nana's scarf, Dad's tie, prom satin, scout shirt, work denim | Grandpa's flannel
