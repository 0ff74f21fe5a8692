// What the proof of `remove` needs.
part of cuts

// A run of rows that no cut names is spared whole.
proof fn all_spared(rows: [Row], cuts: [Cut], first: Int, end: Int) {
  require 0 <= first <= end <= rows.size, every cut in cuts { not (first <= cut.index < end) }
  decreases end - first

  claim spared(rows, cuts, first) == rows[first..end] + spared(rows, cuts, end)

  if first < end { all_spared(rows, cuts, first + 1, end) }
}

// The row of the cut at `from`, or the bulletin's if that's past the last.
spec fn first_cut(chosen: [Cut], from: Int, bulletin: Int) -> Int {
  if 0 <= from < chosen.size { chosen[from].index } else { bulletin }
}
