# Quilt Piecing Order

Works out from a quilt's seams which patches to join first. SPEC.md has the brief, and NOTES.md the rules.
