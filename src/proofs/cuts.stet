// A lemma on the rows that cuts leave.
part of cuts

// A run of rows that no cut names is spared whole.
pub proof fn all_spared(rows: [Row], cuts: [Cut], first: Int, end: Int) {
  require 0 <= first <= end <= rows.size, every cut in cuts { not (first <= cut.index < end) }
  decreases end - first

  claim spared(rows, cuts, first) == rows[first..end] + spared(rows, cuts, end)

  if first < end { all_spared(rows, cuts, first + 1, end) }
}
