// What the marks of gaps.stet should be, given the order in which slots were emptied, and why they
// lead across each gap. None of this is compiled.

// The mark in a slot once these have been emptied in turn, or none if it isn't one of them.
pub spec fn mark_of(vacant: [Size], slot: Int) -> Int? {
  opaque

  emptied = vacant.last() else return none
  earlier = vacant[..vacant.size - 1]
  start = mark_of(earlier, emptied - 1) else emptied
  end = mark_of(earlier, emptied + 1) else emptied
  if slot == start {
    end
  } else if slot == end or slot == emptied {
    start
  } else {
    mark_of(earlier, slot)
  }
}

pub spec fn is_gap(vacant: [Size], start: Int, end: Int) -> Bool {
  0 <= start <= end
    and mark_of(vacant, start) == end
    and mark_of(vacant, end) == start
    and mark_of(vacant, start - 1) is none
    and mark_of(vacant, end + 1) is none
    and every slot in start..end + 1 { mark_of(vacant, slot) is not none }
}

// An empty slot that's at the start or the end of a gap is marked with the other end.
pub proof fn marks_cross_gaps(vacant: [Size], slot: Int) {
  require vacant.all_distinct(other => other)
  decreases vacant.size
  claim if mark_of(vacant, slot) is some(end) and mark_of(vacant, slot - 1) is none {
    is_gap(vacant, slot, end)
  }

  claim if mark_of(vacant, slot) is some(start) and mark_of(vacant, slot + 1) is none {
    is_gap(vacant, start, slot)
  }

  claim if mark_of(vacant, slot) is not none { vacant.has(slot) }

  if vacant.last() is some(emptied) {
    earlier = vacant[..vacant.size - 1]
    marks_cross_gaps(earlier, emptied)
    marks_cross_gaps(earlier, emptied - 1)
    marks_cross_gaps(earlier, emptied + 1)
    marks_cross_gaps(earlier, slot)
  }
}

// Splitting a gap at the slot that was emptied last gives the marks from before that.
pub proof fn split_undoes_join(vacant: [Size], emptied: Size, mark: Int) {
  require vacant.last() == emptied, vacant.all_distinct(slot => slot)
  require mark_of(vacant, emptied) == mark

  spec start = min(mark, emptied)
  spec end = mark_of(vacant, start) else emptied
  spec earlier = vacant[..vacant.size - 1]
  claim mark_of(earlier, emptied) is none and mark_of(vacant, start) is not none
  claim mark_of(vacant, end) is not none
  claim start == emptied or mark_of(earlier, start) == emptied - 1
  claim end == emptied or mark_of(earlier, end) == emptied + 1
  claim every slot: Int {
    slot == emptied
      or slot == start
      or slot == end
      or mark_of(earlier, slot) == mark_of(vacant, slot)
  }

  marks_cross_gaps(earlier, emptied)
  marks_cross_gaps(earlier, emptied - 1)
  marks_cross_gaps(earlier, emptied + 1)

  // The marks give back the very ends that the join found.
  prove start == (mark_of(earlier, emptied - 1) else emptied)

  // That goes for the far end too.
  prove end == (mark_of(earlier, emptied + 1) else emptied)
}
