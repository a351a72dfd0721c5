// How a search crosses any number of empty slots in one step.
//
// A gap is a run of empty slots with a used one, or none, on each side. Each empty slot holds a
// slot's number, called its mark, and the mark at each end of a gap is the other end. A slot that
// was emptied between two gaps is marked with the start of the gap that it made.
//
// Slots are reused latest first, so reusing one only has to take back the latest join. The proof of
// that is in gap_model.stet.

part of arena

// A slot's mark, or none if it's in use or isn't there.
fn empty_mark<T: Owned>(slots: [Slot<T>], slot: Int) -> Int? {
  held = try slots.get(slot)
  if held.value is none { held.mark() } else { none }
}

// Takes the value out of a slot, which becomes one gap with any on either side of it.
fn Arena.empty_and_join_gaps(edit self, id: Id) -> T {
  require @has(id), not @vacant.is_empty() or id.slot != @slots.size - 1

  proof marks_cross_gaps(@vacant, id.slot - 1)
  proof marks_cross_gaps(@vacant, id.slot + 1)

  value = @slots[id.slot].value.take() else never
  start = empty_mark(@slots, id.slot - 1) else id.slot
  end = empty_mark(@slots, id.slot + 1) else id.slot
  @slots[id.slot].set_mark(start)
  if start != end {
    @slots[end].set_mark(start)
    @slots[start].set_mark(end)
  }

  @vacant.push(id.slot)
  value
}

// Puts a value in the slot that was emptied last, and takes back that join. The slots beside it
// still have the marks that they had, so only the gap's ends need theirs back.
fn Arena.reuse_and_split_gap(edit self, stamp: Int, take value: T) -> Id {
  require not @vacant.is_empty()
  proved require stamp < @next_stamp

  slot = @vacant.pop() else never
  mark = @slots[slot].mark()
  proof split_undoes_join(old @vacant, slot, mark)
  if mark != slot {
    start = min(mark, slot)
    end = @slots[start].mark()
    @slots[start].set_mark(slot - 1)
    @slots[end].set_mark(slot + 1)
  }

  @slots[slot] = Slot.used(stamp, value)
  Id { slot, stamp }
}
