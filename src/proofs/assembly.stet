part of assembly

// A piece that's still on the table has each patch of its unit once, and no other.
proof fn piece_has_its_patches(
  quilt: Quilt,
  steps: [Step],
  units: [Unit],
  piece: Piece,
  member: Int,
  patch: Int,
) {
  require rules.steps_join_units(quilt.seams, quilt.patch_names.size, steps),
    are_made_by(units, steps, quilt)
  require 0 <= member < quilt.patch_names.size and 0 <= patch < quilt.patch_names.size
  require piece.stands_for(
    unit_after(steps, quilt.patch_names.size, member),
    quilt.patch_names.size,
  )
  decreases steps.size
  claim times_in(units, piece, patch)
    == if unit_after(steps, quilt.patch_names.size, patch)
        == unit_after(steps, quilt.patch_names.size, member) {
          1
        } else {
          0
        }

  step = steps.last() else return
  (at, patch_count) = (steps.size - 1, quilt.patch_names.size)
  if unit_after(steps, patch_count, member) == patch_count + at {
    (left, right) = rules.patches_at(quilt.seams[step.seam], step.action)
    piece_has_its_patches(quilt, steps[..at], units[..at], units[at].pieces[0], left, patch)
    if step.action is not :finish {
      piece_has_its_patches(quilt, steps[..at], units[..at], units[at].pieces[1], right, patch)
    }
  } else {
    piece_has_its_patches(quilt, steps[..at], units[..at], piece, member, patch)
  }
}
