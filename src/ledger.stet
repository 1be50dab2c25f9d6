// How claims say that every wait is counted once. A button's presses fall into groups, in order,
// and each group is one wait. None of this is built into the server.

// The presses that make one wait.
pub spec data Group { first_at: Moment, presses: Int }

// The last group's presses turn out to be extra ones, of the wait before it.
pub spec fn joined(groups: [Group]) -> [Group] {
  if groups.size < 2 { return groups }
  (earlier, last) = (groups[groups.size - 2], groups[groups.size - 1])
  groups[..groups.size - 2]
    + [Group { first_at: earlier.first_at, presses: earlier.presses + last.presses }]
}

// No wait has been dropped, repeated or given another start. At most, neighbors have become one.
pub spec fn carries_over(before: [Group], after: [Group]) -> Bool {
  opaque

  decreases before.size

  if after == before { return true }
  if before.size < 2 or after.is_empty() { return false }
  carries_over(joined(before), after)
    or (before.last() == after.last()
      and carries_over(before[..before.size - 1], after[..after.size - 1]))
}

// The groups take these presses in order, with none left over, and each begins at its first.
pub spec fn divides(presses: [Moment], groups: [Group]) -> Bool {
  last = groups.last() else return presses.is_empty()
  start = presses.size - last.presses
  0 <= start < presses.size
    and presses[start] == last.first_at
    and divides(presses[..start], groups[..groups.size - 1])
}

pub proof fn still_divides(presses: [Moment], before: [Group], after: [Group]) {
  claim if divides(presses, before) and carries_over(before, after) { divides(presses, after) }
}

pub proof fn carries_over_after(ended: [Group], before: [Group], after: [Group]) {
  claim if carries_over(before, after) { carries_over(ended + before, ended + after) }
}

proof fn carries_over_before(before: [Group], after: [Group], later: [Group]) {
  claim if carries_over(before, after) { carries_over(before + later, after + later) }
}

proof fn joins_alike(before: [Group], after: [Group], last: Group) {
  require carries_over(before, after)
  decreases before.size
  claim carries_over(joined(before + [last]), joined(after + [last]))

  if after == before { return }
  if carries_over(joined(before), after) { joins_alike(joined(before), after, last) }
}

proof fn carries_on(before: [Group], middle: [Group], after: [Group]) {
  decreases before.size
  claim if carries_over(before, middle) and carries_over(middle, after) {
    carries_over(before, after)
  }

  if not carries_over(before, middle) or not carries_over(middle, after) { return }
  if before == middle or middle == after { return }
  (earlier, last) = (before[..before.size - 1], before[before.size - 1])
  if carries_over(joined(before), middle) {
    carries_on(joined(before), middle, after)
  } else if carries_over(joined(middle), after) {
    joins_alike(earlier, middle[..middle.size - 1], last)
    carries_on(joined(before), joined(middle), after)
  } else {
    carries_on(earlier, middle[..middle.size - 1], after[..after.size - 1])
  }
}

// One step has ended some groups and kept the others, and a second has added to those.
pub proof fn carries_over_twice(
  before: [Group],
  ended: [Group],
  kept: [Group],
  added: [Group],
  after: [Group],
) {
  claim if carries_over(before, ended + kept) and carries_over(kept + added, after) {
    carries_over(before + added, ended + after)
  }

  carries_over_before(before, ended + kept, added)
  carries_over_after(ended, kept + added, after)
  carries_on(before + added, ended + kept + added, ended + after)
}

pub spec fn total(groups: [Group]) -> Int { groups.sum(group => group.presses) }

pub proof fn keeps_total(before: [Group], after: [Group]) {
  claim if carries_over(before, after) { total(after) == total(before) }
}
