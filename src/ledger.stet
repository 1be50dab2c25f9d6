// How claims say that every wait is counted once. A button's presses fall into groups, in order,
// and each group is one wait. None of this is built into the server.

// The presses that make one wait.
pub spec data Group { first_at: Moment, presses: Int }

// The last group's presses turn out to be extra ones, of the wait before it.
pub spec fn joined(groups: [Group]) -> [Group] {
  if groups.size < 2 { return groups }
  (earlier, last) = (groups[groups.size - 2], groups[groups.size - 1])
  groups[..groups.size - 2]
    + [Group { first_at: earlier.first_at, presses: earlier.presses + last.presses }]
}

// No wait has been dropped, repeated or given another start. At most, two have become one: the last
// two, or the two before the last.
pub spec fn carries_over(before: [Group], after: [Group]) -> Bool {
  opaque
  after == before
    or after == joined(before)
    or (before.last() is some(last) and after == joined(before[..before.size - 1]) + [last])
}

// The groups take these presses in order, with none left over, and each begins at its first.
pub spec fn divides(presses: [Moment], groups: [Group]) -> Bool {
  last = groups.last() else return presses.is_empty()
  start = presses.size - last.presses
  0 <= start < presses.size
    and presses[start] == last.first_at
    and divides(presses[..start], groups[..groups.size - 1])
}

pub proof fn still_divides(presses: [Moment], before: [Group], after: [Group]) {
  claim if divides(presses, before) and carries_over(before, after) { divides(presses, after) }
}

pub proof fn carries_over_after(ended: [Group], before: [Group], after: [Group]) {
  claim if carries_over(before, after) { carries_over(ended + before, ended + after) }
}

pub spec fn total(groups: [Group]) -> Int { groups.sum(group => group.presses) }

pub proof fn keeps_total(before: [Group], after: [Group]) {
  claim if carries_over(before, after) { total(after) == total(before) }
}
