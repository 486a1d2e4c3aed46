// Finds all of a message's ranks at once, for a search that would otherwise make too many passes.

part of ranking

// A merge sort, which has `ranks` as its spare room until the end. std's sorts may allocate, and
// the one in lib/sorted doesn't claim that its result is in order.
fn Ranking.sort(edit self, confidences: [F32]) {
  proved require confidences.size == @bits
  claim @is_for(confidences) and @way is :sorted

  bits = @bits
  for at in 0..bits { @positions[at] = at }
  var width = 1
  while width < bits {
    // Each stretch of `width` positions is in order.
    invariant width >= 1 and are_runs(@positions[..bits], width, confidences)
    decreases max(bits - width, 0)

    merge_runs(@positions[..bits], width, confidences, edit @ranks[..bits])
    swap(edit @positions, edit @ranks)
    width *= 2
  }

  proof one_run_is_by_trust(@positions[..bits], width, confidences)
  proof ranks_and_positions(confidences)
  for done, position in @positions[..bits] {
    invariant every at in 0..done { @ranks[by_trust(confidences)[at]] == at + 1 }

    @ranks[position] = done + 1
  }

  @way = :sorted
}

// Merges each two runs of this width into one.
fn merge_runs(order: [Size], width: Size, confidences: [F32], edit merged: [Size]) {
  require width >= 1, merged.size == order.size
  proved require are_runs(order, width, confidences)
  claim are_runs(merged, 2 * width, confidences)

  var start: Size = 0
  spec var pair = 0
  while start < order.size {
    invariant pair >= 0 and start == min(pair * (2 * width), order.size)
    invariant every done in 0..pair { has_run(merged, done, 2 * width, confidences) }
    decreases order.size - start

    middle = min(start + width, order.size)
    end = min(middle + width, order.size)
    prove has_run(order, 2 * pair, width, confidences)
      and has_run(order, 2 * pair + 1, width, confidences)
    merge(order, start, middle, end, confidences, edit merged)
    start = end
    spec pair += 1
  }
}

// Merges the runs on each side of `middle` into the same stretch of `merged`.
fn merge(
  order: [Size],
  start: Size,
  middle: Size,
  end: Size,
  confidences: [F32],
  edit merged: [Size],
) {
  require start <= middle <= end <= order.size, merged.size == order.size
  proved require order.size == confidences.size
  proved require is_run(order, start, middle, confidences)
    and is_run(order, middle, end, confidences)
  claim is_run(merged, start, end, confidences)
  claim every at in 0..start { merged[at] == (old merged)[at] }

  var left = start, right = middle
  for at in start..end {
    invariant start <= left <= middle <= right <= end and at == left + right - middle

    // What's been merged is in order, and comes before the rest of both runs.
    invariant every done in start + 1..at {
      is_less_trusted(confidences, merged[done - 1], merged[done])
    }

    invariant at == start
      or left == middle
      or is_less_trusted(confidences, merged[at - 1], order[left])
    invariant at == start
      or right == end
      or is_less_trusted(confidences, merged[at - 1], order[right])

    // The left run has the earlier bits, so it wins a tie.
    if right == end
        or left < middle
          and confidences[order[left]].abs().bits() <= confidences[order[right]].abs().bits() {
      merged[at] = order[left]
      left += 1
    } else {
      merged[at] = order[right]
      right += 1
    }
  }
}
