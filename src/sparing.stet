// Looks for a plan with fewer partial seams, by dividing the other seam where two cross.
part of planning

// Trying a crossing the other way takes a whole plan, which is too slow for a larger quilt.
pub const max_patches_to_retry = 150

// Only a list with a slip can have a plan for some choices and none for others.
fn plan_for(listed: Quilt, choices: [Choice]) -> Plan? {
  claim if result is some(made) { made.quilt.is_same_as(listed) }

  better_plan(dividing.as_chosen(listed, choices)) catch _ { return none }
}

// Whether dividing the other seam at one crossing would give fewer partial seams than `made` has.
spec fn can_spare_at(listed: Quilt, made: Plan, choices: [Choice], at: Size) -> Bool {
  plan_for(listed, with_one_changed(choices, at)) is some(other)
    and other.partial_count() < made.partial_count()
}

// Divides the other seam wherever that spares a partial seam, one crossing at a time. `choices`
// begin as those of the first plan, and end as those of the result.
fn with_fewer_partials(listed: Quilt, first: Plan, edit choices: List<Choice>) -> Plan {
  claim every at in 0..choices.size { not can_spare_at(listed, result, choices, at) }
  claim (result == first and choices == old choices)
    or (result.partial_count() < first.partial_count() and plan_for(listed, choices) == result)

  var best = first
  loop {
    var has_spared = false
    for at in 0..choices.size {
      changed = with_one_changed(choices, at)
      if plan_for(listed, changed) is some(other) and other.partial_count() < best.partial_count() {
        best = other
        choices = changed
        has_spared = true
      }
    }

    if not has_spared { return best }
  }
}

// Returns `made` itself if it has no partial seam to spare, or the quilt is too large to search.
fn with_partials_spared(listed: Quilt, take made: Plan) -> Plan {
  proved require made.quilt.is_same_as(listed)
  claim if succeeds { result.quilt.is_same_as(listed) }

  if made.partial_count() == 0 or listed.patch_names.size > max_patches_to_retry { return made }
  crossings = all_junctions(whole_seams_sewn(listed)).crossings
  var choices = dividing.choices_in(made.quilt, listed, crossings)
  with_fewer_partials(listed, made, edit choices)
}
